import ./samples { sample_design }

fn ids_in(text: Str) -> List<SpeciesId> {
  (read_kept(text) else panic("it's a design")).species.map(fish => fish.id)
}

test "ids that were kept are read back" {
  expect ids_in(json.encode(sample_design().numbered_from(7))) == [7, 8]
}

test "a design that was kept without ids gets ones that no other has" {
  sample = sample_design()
  text = json.encode(sample).replace(`"id":0,`, "")
  expect not text.contains(`"id"`)
  expect read_kept(text) is some(found) and found.matches(sample)
  [minnow] = ids_in(json.encode(Design { ..sample, species: sample.species[1..] })) else {
    panic("there's one")
  }

  expect minnow != 0 and not ids_in(text).has(minnow)
}

test "species that were kept with one id are told apart" {
  var sample = sample_design()
  for edit fish in sample.species { fish.id = 7 }
  expect Set.of(ids_in(json.encode(sample))).size == 2
}

test "numbering changes nothing but the ids" (drawn: Design, first_id: u32) {
  var numbered = drawn.numbered_from(first_id)
  for i, fish in drawn.species { numbered.species[i].id = fish.id }
  expect numbered == drawn
}
