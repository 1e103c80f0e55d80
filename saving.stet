// The JSON of the values that hold a big.Integer. Stet would write one of any length, but read only
// 5,000 digits back, so each value goes by way of a record that has the same parts and no limit.
//
// Bytes have no such limit. These aren't lines for StandIn, since that would change the bytes too.
part of periodic

data LabelJson is Json { piece: Int, anchor: List<Digits> }

pub Label is Json {
  fn put_to(self, edit out: json.Out, depth: Levels) {
    LabelJson { piece: @piece, anchor: to_digits(@anchor) }.put_to(edit out, depth)
  }

  fn get_from<I: Reader of json.In>(edit input: I, depth: Levels) -> Label? {
    LabelJson { piece, anchor } = try LabelJson.get_from(edit input, depth)
    Label { piece, anchor: from_digits(anchor) }
  }
}

data PieceJson is Json { nodes: List<Int>, directions: List<List<Digits>>, copies: Digits }

pub Piece is Json {
  fn put_to(self, edit out: json.Out, depth: Levels) {
    (directions, copies) = (@directions.map(to_digits), Digits { number: @copies })
    PieceJson { nodes: @nodes, directions, copies }.put_to(edit out, depth)
  }

  fn get_from<I: Reader of json.In>(edit input: I, depth: Levels) -> Piece? {
    PieceJson { nodes, directions, copies } = try PieceJson.get_from(edit input, depth)
    Piece { nodes, directions: directions.map(from_digits), copies: copies.number }
  }
}

data LegJson is Json { steps: List<Step>, times: Digits }

pub Leg is Json {
  fn put_to(self, edit out: json.Out, depth: Levels) {
    LegJson { steps: @steps, times: Digits { number: @times } }.put_to(edit out, depth)
  }

  fn get_from<I: Reader of json.In>(edit input: I, depth: Levels) -> Leg? {
    LegJson { steps, times } = try LegJson.get_from(edit input, depth)
    Leg { steps, times: times.number }
  }
}

// It's written and read as an Integer is, but at any length.
data Digits { number: Integer }

Digits is Shown, FromText {
  is_number = true
  misfit = "must be a whole number"

  fn text(self) -> Text { @number.decimal() }

  fn read(text: Str) -> Digits? {
    Digits { number: try Integer.parse_decimal(text, max_digits: text.size) }
  }
}

fn to_digits(numbers: [Integer]) -> List<Digits> { numbers.map(number => Digits { number }) }

fn from_digits(list: [Digits]) -> List<Integer> { list.map(digits => digits.number) }
