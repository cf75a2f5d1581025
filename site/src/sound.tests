expect clue_sounds(:silent, 0, false).is_empty()
expect clue_sounds(:silent, 0, true) == [Sound.knock]
expect clue_sounds(:single, each(1..12), true) == [Sound.plink, Sound.tick]
expect clue_sounds(:crowded, 5, false) == [Sound.splash]
