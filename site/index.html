<!doctype html>
<html lang="en">
<head>
  <meta charset="utf-8">
  <meta name="viewport" content="width=device-width, initial-scale=1">
  <title>The Bubble Raft</title>
  <meta name="description" content="Trap air as waves lift a drifting snail, and build the raft that it sails on.">
  <meta name="theme-color" content="#101c4a">
  <link rel="icon" href="/icon.svg">
  %SCRIPTS%
  %STYLES%
</head>
<body></body>
</html>
