// The building from the side, with each pipe running past its apartments.
import ../../src/checks { Check }

pub view BuildingDrawing(checks: List<Check>) {
  live floors = floors_from_top(checks.flat_map(check => check.doors).map(door => door.floor))

  <div class="building">
    <div class="stories" aria-hidden="true">
      for floor in @floors { <small>"Floor {floor}"</small> }
    </div>
    for check in checks { <PipeColumn check={check} floors={@floors}/> }
  </div>
}

view PipeColumn(check: Check, floors: List<Int>) {
  live top = check.doors.first()?.floor else 0
  live bottom = check.doors.last()?.floor else 0

  <a
    class="pipe {check.progress.name}"
    class.late={check.lateness is not none}
    href="/checks/{check.id}"
    aria-label="{check.name}, in the drawing"
  >
    for floor in floors {
      <span class="story" class.passed={@bottom <= floor <= @top}>
        for door in check.doors.filter(it => it.floor == floor) key door.label {
          <b>{door.label}</b>
        }
      </span>
    }
    <span class="name">{check.name}</span>
  </a>
}

pub fn floors_from_top(floors: [Int]) -> List<Int> {
  var distinct = List<Int>()
  for floor in floors {
    if not distinct.has(floor) { distinct.push(floor) }
  }

  distinct.sorted().reversed()
}
