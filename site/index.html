<!doctype html>
<html lang="en">
<head>
  <meta charset="utf-8">
  <meta name="viewport" content="width=device-width, initial-scale=1">
  <title>Shop Rounds</title>
  <meta name="description" content="Rank shops into weekly, fortnightly and monthly visits, and get a balanced four-week calendar.">
  %SCRIPTS%
  %STYLES%
</head>
<body></body>
</html>
