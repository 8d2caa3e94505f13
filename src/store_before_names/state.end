
847528881 18436 36 2 4978
