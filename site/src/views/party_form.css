.child { display: flex; align-items: center }
