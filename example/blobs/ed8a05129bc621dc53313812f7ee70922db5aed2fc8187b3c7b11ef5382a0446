port = 8080
debug = true
