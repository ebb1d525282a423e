expect parse(" 3 ") == :play(3)
expect parse("-1") == :play(-1)
expect parse("Regions") == :regions
expect parse("") == :picture
expect parse(each("picture", "p", "P", " \t")) == :picture
expect parse(each("regions", "r", "R")) == :regions
expect parse(each("moves", " Moves ")) == :moves
expect parse(each("undo", "UNDO ")) == :undo(none)
expect parse(each("undo 7", " Undo \t 7 ")) == :undo(7)
expect parse("undo -1") == :undo(-1)
expect parse(each("undo7", "undo seven", "undo 7 8", "moves 7", "quit now")) is none
expect parse(each("review", "Review")) == :review
expect parse(each("save", "Save  ")) == :save(none)
expect parse(each("save My  Game.txt", " SAVE \t My  Game.txt \r")) == :save("My  Game.txt")
expect parse("save 7") == :save("7")
expect parse("saved.txt") is none
expect parse(each("hint", "HINT")) == :hint
expect parse(each("hint hard", "  HINT   Hard ", "Hint\tHARD\r")) == :hint_hard
expect parse(each("hint easy", "hint normal", "hint human", "hint 12", "hint hard now")) is none
expect parse(each("hard", "hinthard", "hard hint", "hint harder", "review hard")) is none
expect parse(each("help", "Help", "h", "?")) == :help
expect parse(each("quit", "QUIT", "q")) == :quit
expect parse(each("3 4", "3.0", "play", "99999999999999999999")) is none
expect parse([0xff]) is none

test "no line makes it panic" (line: List<u8>) { _ = parse(line) }
