import ./components { Percent }
import ./mix { with_lime }
import ./standing { Outcome, usual_grounds, verdict_on }

// Where this bucket stands after these verdicts, each of which has its tile's lime. A tile's number
// is its place in the list.
fn after(history: [(Outcome, Percent)], bucket: Mix) -> (Standing, Basis) {
  var verdicts = history.map(((outcome, lime)) => verdict_on(with_lime(lime), outcome))
  for i in 0..verdicts.size { verdicts[i].tile.number = i + 1 }
  grounds = usual_grounds(verdicts)
  (bucket_standing(bucket, grounds), basis_of(bucket, grounds))
}

test "the last tile within the tolerance decides, and no other" {
  history: List<(Outcome, Percent)> = [(:passed, 20), (:failed, 21.5), (:passed, 30)]
  expect after(history, with_lime(each(19, 20.49))) == (:approved, :passed(1))
  expect after(history, with_lime(each(20.5, 22.5))) == (:refused, :failed(2))
  expect after(history, with_lime(each(18.99, 22.51))) == (:needs_retest, :no_tile)
}

test "with no tile like it, a bucket is untested or refused if its glaze is" {
  expect after([], with_lime(20)) == (:untested, :no_tile)
  expect after([(:passed, 30), (:failed, 40)], with_lime(20)) == (:refused, :no_tile)
}

test "a tile of other materials doesn't decide" {
  chalk: Mix = [Portion { ..with_lime(20)[0], material_id: "chalk" }]
  expect after([(:passed, 20)], chalk) == (:needs_retest, :no_tile)
  expect after([(:passed, 20)], chalk + with_lime(20)) == (:needs_retest, :no_tile)
}

test "no tile from before a withdrawal decides" {
  history: List<(Outcome, Percent)> = [
    (:failed, 10), (:passed, 20), (:passed, 30), (:withdrawn, 30),
  ]
  bucket = with_lime(each(10, 20, 30))
  expect after(history, bucket) == (:refused, :no_tile)
  expect after(history + [(:passed, 40)], bucket) == (:needs_retest, :no_tile)
}

test "the exact makeup of a tile that ran needs a retest, until that makeup passes" {
  history: List<(Outcome, Percent)> = [(each(:failed, :withdrawn), 20), (:passed, 20.5)]
  expect after(history, with_lime(20)) == (:needs_retest, :has_run(1))
  expect after(history, with_lime(20.01)) == (:approved, :passed(2))
  expect after(history + [(:passed, 20), (:passed, 21)], with_lime(20)) == (:approved, :passed(4))
}
