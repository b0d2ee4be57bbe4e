fn babies(first: Form, second: Form) -> List<Text> {
  different_shares(first, second).map(share => "{baby_of(first, second, share)}")
}

expect babies(Form.of(1234), Form.of(5678)) == ["1278", "1638", "1674", "5238", "5274", "5634"]

// Parents who look alike have fewer different babies.
expect babies(Form.of(6174), Form.of(6170)) == ["6170", "6174"]
expect babies(Form.of(6174), Form.of(6174)) == ["6174"]

expect Share.all.map(share => share.explained("Pip", "Momo")) == [
  "Head and body from Pip, legs and tail from Momo",
  "Head and legs from Pip, body and tail from Momo",
  "Head and tail from Pip, body and legs from Momo",
  "Body and legs from Pip, head and tail from Momo",
  "Body and tail from Pip, head and legs from Momo",
  "Legs and tail from Pip, head and body from Momo",
]
