test "ASCII text is folded just as it is beside an invisible character" {
  text = " Dial  {Char(u8(each(0..128)))}Gauge "
  expect folded(text) == folded("\u{200b}{text}")
}
