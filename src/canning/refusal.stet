// Why a question got no answer. A refusal holds no time or pressure, so it invites no guess.
import ./band { Band }
import ./canner { Canner }
import ./name { Name }
import ./row { Question, Row }

pub data Refusal { question: Question, mismatch: Mismatch }

// The first part of the question that no row matches, given the parts before it.
pub type Mismatch =
  | product
  | pack
  // the jars that are listed for the product and pack
  | jar(listed: List<Name>)
  // the canners that are listed for the product, pack and jar, and whether any such row names none
  | canner(listed: List<Canner>, some_name_none: Bool)
  // the bands that are listed for the product, pack, jar and canner
  | altitude(listed: List<Band>)

// The part that the refusal blames is missing from the rows, and the parts before it aren't. What
// it lists is just what the rows have in that part's place.
pub spec fn Refusal.is_true_of(self, rows: [Row]) -> Bool {
  asked = @question
  has_product = any row in rows { row.product.key == asked.product.key }
  has_pack = any row in rows {
    row.product.key == asked.product.key and row.packs.has(asked.pack)
  }

  has_jar = any row in rows { is_for_jar(row, asked) }
  has_canner = has_row_for(asked.canner, asked, rows)

  match @mismatch {
    :product => not has_product
    :pack => has_product and not has_pack
    :jar(listed) => has_pack and not has_jar and are_jars_for(listed, asked, rows)
    :canner(listed, some_name_none) => has_jar
      and not has_canner
      and are_canners_for(listed, asked, rows)
      and some_name_none == has_row_for(none, asked, rows)
    :altitude(listed) => has_canner
      and are_bands_for(listed, asked, rows)
      and every row in rows { not row.answers(asked) }
  }
}

spec fn is_for_jar(row: Row, asked: Question) -> Bool {
  row.product.key == asked.product.key and row.packs.has(asked.pack) and row.lists_jar(asked.jar)
}

spec fn has_row_for(canner: Canner?, asked: Question, rows: [Row]) -> Bool {
  any row in rows { is_for_jar(row, asked) and row.lists_canner(canner) }
}

// These are all of the jars that the rows have for the product and pack, and each is there once.
spec fn are_jars_for(jars: [Name], asked: Question, rows: [Row]) -> Bool {
  are_listed = every jar in jars {
    any row in rows {
      row.product.key == asked.product.key and row.packs.has(asked.pack) and row.jars.has(jar)
    }
  }

  are_complete = every row in rows {
    if row.product.key == asked.product.key and row.packs.has(asked.pack) {
      every choice in row.jars {
        any jar in jars { jar.key == choice.key }
      }
    }
  }

  are_distinct = every j in 0..jars.size {
    every i in 0..j { jars[i].key != jars[j].key }
  }

  are_listed and are_complete and are_distinct
}

// These are all of the canners that the rows have for the product, pack and jar, each once.
spec fn are_canners_for(canners: [Canner], asked: Question, rows: [Row]) -> Bool {
  every canner: Canner {
    canners.count_of(canner) == if has_row_for(canner, asked, rows) { 1 } else { 0 }
  }
}

// These are the bands that the rows have for the product, pack, jar and canner, in the rows' order.
spec fn are_bands_for(bands: [Band], asked: Question, rows: [Row]) -> Bool {
  peers = rows.filter(row => is_for_jar(row, asked) and row.lists_canner(asked.canner))
  bands == peers.map(row => row.band)
}

internal fn Refusal.explain(question: Question, rows: [Row]) -> Refusal {
  proved require every row in rows { not row.answers(question) }
  claim result.question == question and result.is_true_of(rows)

  mismatch: Mismatch = if not rows.any(row => row.has_product_of(question)) {
    :product
  } else if not rows.any(row => row.has_pack_of(question)) {
    :pack
  } else if not rows.any(row => row.has_jar_of(question)) {
    :jar(listed_jars(question, rows))
  } else if not rows.any(row => row.has_canner_of(question)) {
    some_name_none = rows.any(row => row.has_jar_of(question) and row.canners.is_empty())
    :canner(listed_canners(question, rows), some_name_none)
  } else {
    :altitude(rows.filter(row => row.has_canner_of(question)).map(row => row.band))
  }

  Refusal { question, mismatch }
}

// Lists each jar once, as it's first spelled.
fn listed_jars(question: Question, rows: [Row]) -> List<Name> {
  claim are_jars_for(result, question, rows)

  var jars = List<Name>(), seen = Set<Text>()
  for row in rows {
    invariant every key: Text {
      seen.has(key) == any jar in jars { jar.key == key }
    }

    if not row.has_pack_of(question) { continue }
    for choice in row.jars {
      if seen.add(choice.key) { jars.push(choice) }
    }
  }

  jars
}

fn listed_canners(question: Question, rows: [Row]) -> List<Canner> {
  claim are_canners_for(result, question, rows)

  Canner.all.filter(canner => rows.any(row => row.has_jar_of(question) and row.canners.has(canner)))
}

pub Refusal is Shown {
  fn text(self) -> Text {
    Question { product, pack, jar, canner, altitude } = @question
    food = "{product}, {pack} pack, {jar}"
    match @mismatch {
      :product => "the product \"{product}\" isn't listed"
      :pack => "{pack} pack isn't listed for {product}"
      :jar(listed) => {
        jars = listed.map(each_jar => "{each_jar}").join("; ")
        "the jar \"{jar}\" isn't listed for {product}, {pack} pack (listed: {jars})"
      }
      :canner(listed, some_name_none) => {
        var canners = listed.map(each_canner => "{each_canner}")
        if some_name_none { canners.push("rows that name no canner") }
        fault =
          canner.map(named => "the canner \"{named}\" isn't listed") else "a canner must be named"
        "{fault} for {food} (listed: {canners.join("; ")})"
      }
      :altitude(listed) => {
        in_canner = canner.map(named => ", {named}") else ""
        bands = listed.map(band => "{band}").join("; ")
        "the altitude {altitude} isn't listed for {food}{in_canner} (listed: {bands})"
      }
    }
  }
}
