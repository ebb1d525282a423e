import ./helpers { played, wandered }
import ./ring { PegCount }

test "a triangle is drawn between its pegs, and filled with its owner's mark" {
  expect draw(played(9, [1, 2, 3], [2, 2, 2]).board, :ascii).join("\n") == """
                                    [A]
                            . .. '' :': '' .. .
                        .' '       .'x'.       ' '.
                 I  .. '          :'xxx':          ' ..  B
                  .'             :'xxxxx':             '.
                .'              :xxxxxxxxx:              '.
               .              .:xxxxxxxxxxx:.              .
             .'              .:xxxxxxxxxxxxx:.              '.
            '               .'xxxxxxxxxxxxxxx'.               '
           .'              .'xxxxxxxxxxxxxxxxx'.              '.
          '               :'xxxxxxxxxxxxxxxxxxx':               '
         .'              :'xxxxxxxxxxxxxxxxxxxxx':              '.
      H  .              :xxxxxxxxxxxxxxxxxxxxxxxxx:              .  C
         '            .:xxxxxxxxxxxxxxxxxxxxxxxxxxx:.            '
         :           .:xxxxxxxxxxxxxxxxxxxxxxxxxxxxx:.           :
         .          .'xxxxxxxxxxxxxxxxxxxxxxxxxxxxxxx'.           .
         :         :'xxxxxxxxxxxxxxxxxxxxxxxxxxxxxxxxx':         :
         .        :'xxxxxxxxxxxxxxxxxxxxxxxxxxxxxxxxxxx':        .
         '       :xxxxxxxxxxxxxxxxxxxxxxxxxxxxxxxxxxxxxxx:       '
         '.    .:xxxxxxxxxxxxxxxxxxxxxxxxxxxxxxxxxxxxxxxxx:.    .'
          .   .:xxxxxxxxxxxxxxxxxxxxxxxxxxxxxxxxxxxxxxxxxxx:.   .
           '..'xxxxxxxxxxxxxxxxxxxxxxxxxxxxxxxxxxxxxxxxxxxxx'..'
            .:...............................................:.
          G  '.                                             .'  D
               '                                           '
                '.                                       .'
                  '.                                   .'
                    '' .                           . ''
                        '. .                   . .'
                            ' '' .. ... .. '' '
                          F                     E
    """
}

test "every peg is named once, and the tip's name is in brackets" (
  pegs: PegCount,
  seed: Int,
  choices: List<u8>,
  style: Style,
) {
  board = wandered(pegs, seed, choices).board
  lines = draw(board, style)
  text = lines.join("\n")
  for peg in 0..pegs { expect text.count("{ring.peg_name(peg)}") == 1 }
  expect text.contains("[{ring.peg_name(board.tip)}]")
  expect lines.all(line => line.char_count() <= 80)
  expect text.is_ascii() == (style == :ascii)
  if board.score(:x) == 0 { expect not text.contains("x") }
  if board.score(:o) == 0 { expect not text.contains("o") }
}
