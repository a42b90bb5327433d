{"reason":"missing_page","message":"page 2 is missing","account":"20-45-67 10098812","period":{"start":"1998-12-15","end":"1999-01-14"},"pages":[{"page":1,"file":"january","sheet":4}]}
