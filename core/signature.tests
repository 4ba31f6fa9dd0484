type Mode = day | night

data LampV1 { mode: Mode }
LampV1 is Bytes

data Lamp { mode: Mode }

Lamp is Bytes {
  version = 2

  fn upgrade(take old: LampV1) -> Lamp { Lamp { mode: old.mode } }
}

test "types have another signature with versions just if one of their records has a later version" {
  expect Signature.of<LampV1, Int>(:always) == Signature.of<LampV1, Int>(:if_is_saved)
  expect Signature.of<Lamp, Int>(:always) != Signature.of<Lamp, Int>(:if_is_saved)
}
