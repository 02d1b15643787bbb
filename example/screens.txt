# Each screen and its entry points. The first screen is the first download.
signup: signup
browse: browse
search: search
player: player
account: account
