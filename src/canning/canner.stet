// The kinds of canner that a row or a question may name.

pub table Canner | words: Str       | has_gauge: Bool {
  boiling_water  | "boiling water"  | false
  dial_gauge     | "dial gauge"     | true
  weighted_gauge | "weighted gauge" | true
}

pub Canner is Shown {
  fn text(self) -> Text { @words }
}

pub Canner is FromText {
  misfit = `must be "boiling water", "dial gauge" or "weighted gauge"`

  fn read(text: Str) -> Canner? { Canner.all.first_where(canner => canner.words == text) }
}
