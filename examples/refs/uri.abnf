host      = 1*( ALPHA / DIGIT / "." )
port      = *DIGIT
authority = host [ ":" port ]
