# Screens that share several pieces, so that each takes several requests.

function signup
  ref welcome
  print
  call_later browse
text welcome "Welcome"

function browse
  ref popular
  print
  call titles
  call poster
  call rating
  ref_later player
  drop
text popular "Popular this week, and new since your last visit"

function search
  ref results
  print
  call titles
  call poster
text results "Search results"

function player
  ref playing
  print
  call poster
  call rating
  ref views
  push 0
  ref views
  push 0
  load
  push 1
  add
  store
text playing "Now playing at 1080 lines, with the large tables"

function account
  ref watched
  print
  ref views
  push 0
  load
  print
text watched "Films watched"

function titles
  ref title
  print
text title "The Long Download"

function poster
  ref picture
  print
text picture "A poster of a patient viewer, waiting for a page that never comes"

function rating
  ref stars
  print
text stars "Four stars, from 2000 viewers"

variable views 0

function old_offer
  push 0
  print
