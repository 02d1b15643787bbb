signup: signup
browse: browse
search: search
player: player
account: account
