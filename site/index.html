<!doctype html>
<html lang="en">
<head>
  <meta charset="utf-8">
  <meta name="viewport" content="width=device-width, initial-scale=1">
  <title>Rice Seed Soaking Guide</title>
  <meta name="description" content="Soak and sprout rice seed step by step, with a timer that runs on the warmth of the water.">
  <link rel="icon" href="/grain.svg">
  %SCRIPTS%
  %STYLES%
</head>
<body></body>
</html>
