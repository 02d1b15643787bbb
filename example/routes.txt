signup: signup
pay: checkout
player: play
trailer: preview
