.hold { display: block }
