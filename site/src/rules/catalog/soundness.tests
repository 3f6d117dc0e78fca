import ../fixtures { new_volume, rashi, small_catalog }

test "a saved catalog reads back, unless its records disagree" {
  var catalog = small_catalog()
  _ = catalog.save_volume(new_volume("A", margins: [rashi]))
  saved = json.encode(catalog)
  expect json.try_decode<Catalog>(saved) == catalog
  expect json.try_decode<Catalog>(saved.replace(`"margins":[3]`, `"margins":[2]`)) is none
  expect json.try_decode<Catalog>(saved.replace(`"last_id":5`, `"last_id":4`)) is none
}

// As the first release saved it.
const saved_text = `{"works":[`
  + `[1,{"id":1,"english":"Ruth","hebrew":"רות","other_titles":[],"author":"",`
  + `"kind":{"book":["chapter",{"first":1,"last":4}]}}]],`
  + `"editions":[[2,{"id":2,"title":"Megillot","hebrew_title":"","imprint":"","volume_count":1,`
  + `"contents":[{"book":1,"chapters":{"first":1,"last":3},"main":1,"margins":[]}]}]],`
  + `"volumes":[[3,{"id":3,"shelf_mark":"É 1","edition":2,"numbers":{"first":1,"last":1},`
  + `"condition":"worn","sections":[{"contents":{"book":1,"chapters":{"first":2,"last":4},`
  + `"main":1,"margins":[]},"pages":{"first":1,"last":30}}],"missing":[`
  + `{"id":7,"pages":{"first":5,"last":6},"note":"","before":[],"after":[{"book":1,"chapter":2}]},`
  + `{"id":8,"pages":{"first":40,"last":41},"note":"","before":[],"after":[]}],`
  + `"is_withdrawn":false}],`
  + `[4,{"id":4,"shelf_mark":"É 2","edition":2,"numbers":{"first":1,"last":1},`
  + `"condition":"good","sections":[],"missing":[],"is_withdrawn":false}],`
  + `[5,{"id":5,"shelf_mark":"É 1","edition":2,"numbers":{"first":1,"last":1},`
  + `"condition":"good","sections":[],"missing":[],"is_withdrawn":true}]],"last_id":5}`

test "a catalog from the first release is read, and is written as it was, with no parts" {
  catalog = json.decode<Catalog>(saved_text)
  expect json.encode(catalog) == saved_text.replace(`4}]}}]]`, `4}]},"parts":[]}]]`)

  ruth = Source.text_of(WorkId(1))
  expect [1, 2, 3, 4].filter(chapter => catalog.holds(ruth, chapter)) == [3, 4]
}

test "a saved catalog is refused if two volumes on the shelf share a mark" {
  (part, edited) = each(("É 2", "É 1"), ("É 2", "é 1"), ("true", "false"))
  expect json.try_decode<Catalog>(saved_text.replace(part, edited)) is none
  expect json.try_decode<Catalog>(saved_text.replace("É 2", "E 1")) is not none
}

test "a saved catalog is refused if an id would be taken for another record's" {
  (part, edited) = each(
    // Finding one run of pages would bring back both.
    (`"id":8`, `"id":7`),
    // An edit would add a second volume, as if the library had another copy.
    (`[4,{"id":4`, `[0,{"id":0`),
  )

  expect json.try_decode<Catalog>(saved_text.replace(part, edited)) is none
}
