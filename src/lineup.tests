import ./gate { growth }
import ./moves { no_move }
import ./samples { heats_of, stages }

// A gate for plans whose brakes are all under the bar.
fn gate_below(bar: F32, rows: Size) -> Gate {
  move = no_move(rows)
  var gate = Gate(move)
  for row, passage in move.passages {
    gate.open_for(move, row, growth(passage), row_of(-F32.infinity()), bar)
  }

  gate
}

fn line_up(convoy: Convoy, gate: Gate) -> List<Member> {
  blocks = convoy.blocks()
  var lineup = Lineup(convoy, blocks), members = List<Member>()
  while not lineup.is_finished(blocks) {
    count = lineup.advance(convoy, blocks, gate, convoy.rows)
    for at in 0..count { members.push(lineup.plan(at)) }
  }

  members
}

test "each plan that the gate admits is lined up once, quickest first" (seed: u64, bar: u8) {
  for stage in stages(seed) {
    groups = stage.convoy.groups
    var all = List<Member>()
    for at, group in groups {
      for parent in group.parents { all.push(Member { group: u32(at), parent }) }
    }

    all.sort_by(member => groups[member.group].ms_of(member.parent))
    expect line_up(stage.convoy, gate_below(F32.infinity(), stage.convoy.rows)) == all

    gate = gate_below(F32(bar), stage.convoy.rows)
    lined_up = line_up(stage.convoy, gate)
    present = Set.of(lined_up)
    expect lined_up == all.filter(member => {
      group = groups[member.group]
      present.has(member) or gate.admits(heats_of(group, member.parent), group.move.kmh2)
    })
  }
}
