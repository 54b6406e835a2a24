.line { display: block }
