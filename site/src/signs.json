{
  "blank": "_",
  "silent": ".",
  "single": "o",
  "crowded": "X",
  "silent, too many": "!",
  "single, too many": "O",
  "crowded, too many": "#",
  "silent, may be more": "?",
  "single, may be more": "+"
}
