<!doctype html>
<html lang="en" class="dark">
<head>
  <meta charset="utf-8">
  <meta name="viewport" content="width=device-width, initial-scale=1">
  <meta name="description" content="Hear a wolf's call, draw it from memory, and listen to your drawing howl back.">
  <meta name="theme-color" content="#070b1c">
  <link rel="icon" href="/icon.svg">
  <title>Draw That Howl</title>
  %SCRIPTS%
  %STYLES%
</head>
<body></body>
</html>
