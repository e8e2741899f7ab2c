part of identities

spec fn Form.value(self, values: [i32]) -> i32? {
  match self {
    :letter(letter) => values.get(letter)
    :constant(number) => number
    :unary(operator, operand) => operator.apply(try operand.value(values), 0)
    :binary(operator, left, right) =>
      operator.apply(try left.value(values), try right.value(values))
  }
}

spec fn are_equal(forms: [Form], a: i32, b: i32, c: i32) -> Bool {
  every form in forms { form.value([a, b, c]) == forms[0].value([a, b, c]) }
}

pub proof fn identities_hold(line: Size, a: i32, b: i32, c: i32) {
  require line < identities.size
  claim are_equal(identities[line], a, b, c)

  // One search can't manage them all, so a new line needs a step of its own.
  prove are_equal(identities[0], a, b, c)
  prove are_equal(identities[1], a, b, c)
  prove are_equal(identities[2], a, b, c)
  prove are_equal(identities[3], a, b, c)
  prove are_equal(identities[4], a, b, c)
  prove are_equal(identities[5], a, b, c)
  prove are_equal(identities[6], a, b, c)
  prove are_equal(identities[7], a, b, c)
  prove are_equal(identities[8], a, b, c)
  prove are_equal(identities[9], a, b, c)
  prove are_equal(identities[10], a, b, c)
  prove are_equal(identities[11], a, b, c)
  prove are_equal(identities[12], a, b, c) by { products_associate(a, b, c) }
  prove are_equal(identities[13], a, b, c)
  prove are_equal(identities[14], a, b, c) by { shift_is_a_factor(a, b, c) }
  prove are_equal(identities[15], a, b, c)
  prove are_equal(identities[16], a, b, c) by { shifts_commute(a, b, c) }
  prove are_equal(identities[17], a, b, c)
  prove are_equal(identities[18], a, b, c)
  prove are_equal(identities[19], a, b, c)
  prove are_equal(identities[20], a, b, c) by { shifts_commute(a, b, c) }
  prove are_equal(identities[21], a, b, c) by { shifts_commute(a, b, c) }
  prove are_equal(identities[22], a, b, c)
  prove are_equal(identities[23], a, b, c)
  prove are_equal(identities[24], a, b, c)
  prove are_equal(identities[25], a, b, c)
}

proof fn products_associate(a: i32, b: i32, c: i32) {
  claim (a *% b) *% c == (a *% c) *% b, (a *% b) *% c == a *% (b *% c)
}

proof fn shifts_commute(a: i32, b: i32, c: i32) {
  claim if 0 <= b < 32 and 0 <= c < 32 {
    (a >> Int(b)) >> Int(c) == (a >> Int(c)) >> Int(b)
  } by bits

  claim if 0 <= b < 32 and 0 <= c < 32 {
    (a <<% Int(b)) <<% Int(c) == (a <<% Int(c)) <<% Int(b)
  } by bits

  claim if 0 <= b < 32 { ~(a >> Int(b)) == (~a) >> Int(b) } by bits
}

proof fn shift_is_a_factor(a: i32, b: i32, c: i32) {
  claim if 0 <= c < 32 { (a *% b) <<% Int(c) == (a <<% Int(c)) *% b }
  claim if 0 <= c < 32 { (a *% b) <<% Int(c) == (b <<% Int(c)) *% a }
}
