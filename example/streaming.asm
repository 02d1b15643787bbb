# A tiny streaming service. Everyone sees the signup page, and only some go further.

function signup
  ref signup_title
  call draw_page
  ref plan
  push 0
  push 2
  store

function browse
  ref browse_title
  call draw_page
  call list_titles
  call show_rating

function search
  ref search_title
  call draw_page
  call list_titles

function player
  ref player_title
  call draw_page
  call show_rating
  call count_view
  # The plan that was chosen at signup picks the decoder.
  ref decoders
  ref plan
  push 0
  load
  load
  call_ref

function account
  ref account_title
  call draw_page
  ref views
  push 0
  load
  print

function draw_page
  ref banner
  print
  print

function list_titles
  push 0
next:
  dup
  ref catalog
  swap
  load
  print
  push 1
  add
  dup
  push 3
  less
  jump_if_zero done
  jump next
done:
  drop

function show_rating
  ref stars
  print

function count_view
  ref views
  push 0
  ref views
  push 0
  load
  push 1
  add
  store

function decode_sd
  ref sd_notice
  print

function decode_hd
  ref hd_notice
  print

function old_promotion
  ref promotion
  print

variable plan 0
variable views 0
constant decoders decode_sd decode_sd decode_hd
constant catalog first_title second_title third_title

text banner "== Streamly =="
text signup_title "Start your free month"
text browse_title "Popular this week"
text search_title "Search results"
text player_title "Now playing"
text account_title "Films watched"
text stars "****"
text first_title "The Long Download: a patient viewer waits for a page that never comes"
text second_title "Cache Me If You Can: two requests, one edge server, no time to lose"
text third_title "Lazy Loading: a comedy about leaving everything until it's needed"
text sd_notice "Decoding at 480 lines, with the small tables that suit a slow connection"
text hd_notice "Decoding at 1080 lines, with the large tables that only a player needs"
text promotion "Last winter's offer, which no screen shows any more"
