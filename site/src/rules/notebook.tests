import json
import ../saves { minute }
import ./units { degree_day }

// A notebook that can't be read is replaced by an empty one, which would cost her the whole soak.
test "whatever is saved reads back the same" (saved: Saved) {
  expect json.try_decode<Saved>(json.encode(saved)) == saved
}

const sample = `{"real":{"targets":{"degree_days":20,"water_hours":12,"sprout_hours":24,"sprouted_percent":90},"sowing_day":"2027-03-06","ticked":["mix_brine","wrap"],"soak":{"readings":{"all":[{"at":30064860,"celsius":12.5},{"at":30066300,"celsius":9.5}]},"dry_spells":[{"from":30066300,"to":30067740}],"drained_at":30069180},"water_changes":[30065580],"samples":[{"at":30070620,"grains":50,"sprouted":44}]},"practice":{"batch":{},"minutes_ahead":60}}`

test "a saved batch that uses every field keeps its meaning" {
  shed = json.decode<Saved>(sample).real
  expect shed.under_way.map(lot => lot.name) == ["Batch 1"] and shed.past.is_empty()
  real = shed.under_way[0].batch
  expect real.warmth(minute("2027-03-06T09:00")) == 22 * degree_day and real.is_count_short()
  expect real.ticked == [:mix_brine, :wrap] and real.water_changes == [minute("2027-03-01T21:00")]
  expect real.sowing_day?.day == 6
}

test "a save with several batches keeps its meaning" {
  var shed = json.decode<Saved>(
    `{"stet_version":2,"real":{"under_way":[{"id":3,"name":"Late","batch":{}}],"past":[{"lot":{"id":2,"name":"Sticky","batch":{"targets":{"degree_days":60}}},"at":30072120}],"next_id":5}}`
  ).real
  expect shed.past[0].at == minute("2027-03-06T10:00")
  shed.apply(:add("New", none))
  shed.apply(:reopen(2))
  expect shed.under_way.map(lot => "{lot.id} {lot.name} {lot.batch.targets.degree_days}")
    == ["2 Sticky 60", "3 Late 100", "5 New 60"]
}
