// Secrets and lines are made of a few pieces, so that they overlap, begin alike and nearly match.
table Piece | text: Str {
  long      | "0123456789abcdef"
  half      | "01234567"
  rest      | "89abcdef"
  letter    | "x"
}

type Pieces = List<Piece> where it.size <= 7
type Holder = Int where 0 <= it < 4
type Part = piece(Piece) | secret(Holder) | all_but_last(Holder) | space | accent

test "just the words that have a secret in them are hidden, however alike the secrets are" (
  pieces: [Pieces; 4],
  parts: List<Part>,
) {
  secrets = pieces.map(
    some_pieces => Secret(some_pieces.map(piece => piece.text).join("").pad_end(16, 'x'))
  )
  config = Config.new(ConfigFile {
    id: "m",
    operator_secret: secrets[0],
    peers: secrets[1..].map(secret => PeerInFile {
      id: "a",
      host: "127.0.0.1",
      port: 9001,
      secret,
    }),
  })

  var line = ""
  for part in parts {
    line.add(match part {
      :piece(piece) => piece.text
      :secret(i) => secrets[i][..]
      :all_but_last(i) => secrets[i][..secrets[i].size - 1]
      :space => " "
      :accent => "é"
    })
  }

  words = line.split(' ')
    .map(word => if secrets.any(secret => word.contains(secret)) { "(secret)" } else { word })
  expect config.without_secrets(line) == words.join(" ")
}
