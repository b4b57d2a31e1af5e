// The patterns and pieces that the scenes start from.
import server/scenarios { TestClient }
import ./steps { stage, upload }

// A new column starts every 200 mm, and a new row every 250 mm.
pub const grid_8_by_10 = `{"rows":8,"columns":10,"sheet_width":210.00,"sheet_height":256.35,`
  + `"column_overlap":10.00,"row_overlap":6.35}`

// In these two, a new column starts every 180 mm, and a new row every 260 mm.
const grid_2_by_3 = `{"rows":2,"columns":3,"sheet_width":190,"sheet_height":270,`
  + `"column_overlap":10,"row_overlap":10}`

const grid_25_by_40 = `{"rows":25,"columns":40,"sheet_width":190,"sheet_height":270,`
  + `"column_overlap":10,"row_overlap":10}`

// A pattern for `add_pattern` to add.
pub data Design {
  title: Text = "Costume",
  grid: Text = grid_8_by_10,
  is_draft: Bool = false,
  pieces: List<(Text, Text)> = [],  // by name
  sheets: List<Text> = [],          // Each cell gets the file `pdf(cell)`.
}

// The body that adds the pattern, without its pieces and sheets.
pub fn pattern_json(design: Design) -> Text {
  draft = if design.is_draft { `"draft":true,` } else { "" }
  "\{{draft}\"title\":\"{design.title}\",\"grid\":{design.grid}}"
}

// Returns the new pattern's path.
pub fn add_pattern(designer: TestClient, design: Design = Design {}) -> Text {
  pattern = "/patterns/{designer.post("/patterns", pattern_json(design)).text_at("id")}"
  for (name, piece) in design.pieces {
    expect designer.put("{pattern}/pieces/{name}", piece).status() == 204
  }

  for cell in design.sheets { expect upload(designer, pattern, cell, cell).status() == 200 }

  pattern
}

pub const unpublished_cape = Design { title: "Cape", is_draft: true }
pub const empty_tent = Design { title: "Tent", grid: grid_25_by_40 }

// The costume's sleeve is on 1/1 and 2/1 in S, and also on 1/2 in M. Its cuff is on 2/2.
pub const sleeve =
  `{"outlines":{"S":[[20,20],[180,20],[20,400]],"M":[[20,20],[300.25,20],[20,420]]}}`

pub const cuff = `{"outlines":{"1:6":[[220,270],[380,270],[380,300],[220,300]]}}`

pub const costume_with_needed_sheets = Design {
  pieces: [("sleeve", sleeve), ("cuff", cuff)],
  sheets: ["2/2", "2/1", "1/2", "1/1"],
}

// The robe's sleeve is on 1/1 and 2/1 in S, and also on 1/2 in M. Its cuff is on 2/3 in any size.
pub const small_sleeve = `{"outlines":{"S":[[20,20],[170,20],[20,400]]}}`

pub const longer_sleeve =
  `{"outlines":{"S":[[20,20],[170,20],[20,400]],"M":[[20,20],[300,20],[20,420]]}}`

pub const medium_cuff = `{"outlines":{"M":[[400,300],[500,300],[500,400]]}}`
pub const large_cuff = `{"outlines":{"L":[[400,300],[520,300],[520,400]]}}`

pub const empty_robe = Design { title: "Robe", grid: grid_2_by_3 }

pub const robe_with_needed_sheets = Design {
  ..empty_robe,
  pieces: [("sleeve", small_sleeve), ("cuff", medium_cuff)],
  sheets: ["1/1", "2/1", "2/3"],
}

pub const robe_with_every_sheet = Design {
  ..robe_with_needed_sheets,
  sheets: ["1/1", "1/2", "1/3", "2/1", "2/2", "2/3"],
}

// Corrects the robe's 1/1 but not its 2/1, removes its cuff, and lengthens its sleeve onto 1/2.
pub fn stage_correction(designer: TestClient, robe: Str) {
  stage(designer, robe, "1/1", "corrected")
  stage(designer, robe, "2/1", "2/1")
  expect designer.delete("{robe}/draft/pieces/cuff").status() == 204
  expect designer.put("{robe}/draft/pieces/sleeve", longer_sleeve).status() == 204
}

// What the draft of `robe_with_needed_sheets` then says.
pub const correction =
  `{"published":true,"sheets":[{"row":1,"column":1,"revision":2}],"pieces":["sleeve"],`
    + `"removed":["cuff"],"missing":[{"row":1,"column":2,"needed_by":"sleeve:M"}],`
    + `"overtaken":{"sheets":[],"pieces":[]}}`

pub const empty_draft = `{"published":true,"sheets":[],"pieces":[],"removed":[],"missing":[],`
  + `"overtaken":{"sheets":[],"pieces":[]}}`

// A piece of any bulk, which is a speck on the first sheet.
pub fn piece_json(sizes: Int, corners: Int) -> Text {
  outline = List.filled(corners, "[1,1]").join(",")
  `{"outlines":{` + List.filled_by(sizes, i => "\"{i}\":[{outline}]").join(",") + "}}"
}
