import random
import ./approach { Approach, Point }
import ./cells { gap }
import ./clusters { Peak }
import ./plain { Finding }
import ./scenes { any_approach, any_filter, any_survey, findings_of, survey_of }
import ./terrain
import ./units { meter }

fn touch(a: Finding, b: Finding) -> Bool {
  a.kind == b.kind and (a.column - b.column).abs() <= 1 and (a.row - b.row).abs() <= 1
}

// Grows each patch from one of its cells, until no other cell touches it.
fn plain_patches(take cells: List<Finding>) -> List<Patch> {
  var found = List<Patch>()
  while cells.pop() is some(seed) {
    var members: List<Finding> = [seed], done = 0
    while done < members.size {
      members.append(cells.filter(cell => touch(cell, members[done])))
      cells.retain(cell => not touch(cell, members[done]))
      done += 1
    }

    columns = members.map(cell => cell.column).sorted()
    rows = members.map(cell => cell.row).sorted()
    worst = members
      .map(
        cell => (
          cell.limit - (cell.surface else cell.limit),
          cell.row,
          cell.column,
          (cell.surface else 0) - (cell.ground else 0),
        )
      )
      .sorted()[0]
    found.push(Patch {
      status: Status.all.first_where(
        status => "{status.label.name},{status.note}" == members[0].kind
      ) else panic("each kind is a status"),
      cluster: Cluster {
        cells: members.size,
        peak: Peak { column: worst.2, row: worst.1, above: -worst.0, growth: worst.3 },
        west: columns[0],
        east: columns[members.size - 1],
        north: rows[0],
        south: rows[members.size - 1],
      },
    })
  }

  found.sorted_by(patch => {
    peak = patch.cluster.peak
    (Int(patch.status), -peak.above, peak.row, peak.column)
  })
}

test "the patches are the plain version's" (seed: u32) {
  var rng = random.new(seed)
  survey = any_survey(edit rng, 24)
  (filter, plan) = (any_filter(edit rng), any_approach(edit rng, survey.layout))
  expect find(findings_of(survey, filter, plan))
    == plain_patches(plain.findings(survey, filter, plan))
}

test "so are tangled ones, which join far from where they began" (seed: u32) {
  var rng = random.new(seed)
  kinds = [0, 0, 0, 900, 900, 800, Int(gap), Int(gap)]
  survey = survey_of(16, 16, meter, (_, _) => kinds[rng.below(kinds.size)])
  filter = terrain.Filter { window: 5 * meter, allowance: 30, roughness: 30 }
  (from, to) = (Point { east: 0, north: 8 * meter }, Point { east: 16 * meter, north: 8 * meter })
  plan = Approach { from, to, height: 100, slope: 0, half_width: 8 * meter, splay: 0 }
  expect find(findings_of(survey, filter, plan))
    == plain_patches(plain.findings(survey, filter, plan))
}
