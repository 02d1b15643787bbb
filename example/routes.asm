# A signup page that leads to three other screens, and downloads none of them.

function signup
  ref welcome
  print
  push 20
  call_later checkout
  print
  push 1
  call go
  push 1
  call go
  ref views
  push 0
  load
  print

function go
  ref routes
  swap
  load
  call_ref

constant routes @signup @play @preview
variable views 0
text welcome "Welcome"

function checkout
  ref terms
  print
  call badge
  push 1
  add
  ref_later play
  drop
text terms "Your first month is free, and you can cancel whenever you like"

function badge
  push 5
  print

function play
  call badge
  call decode

function decode
  ref notice
  print
  ref views
  push 0
  ref views
  push 0
  load
  push 1
  add
  store
text notice "Decoding at 1080 lines, with the large tables that only a player needs"

function preview
  ref blurb
  print
  call decode
  ref preview
  ref routes
  push 2
  load
  equal
  print
  ref_later signup
  drop
text blurb "Coming soon: a comedy about leaving everything until it is needed"

function old_offer
  call_later old_page

function old_page
  push 0
  print
