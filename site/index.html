<!doctype html>
<html lang="en">
<head>
  <meta charset="utf-8">
  <meta name="viewport" content="width=device-width, initial-scale=1">
  <meta name="description" content="A speaker's knitted trousers unravel into his speech. Will the thread last until he thanks his mother?">
  <title>And Finally, My Mother</title>
  %SCRIPTS%
  %STYLES%
</head>
<body></body>
</html>
