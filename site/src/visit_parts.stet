// The pieces of a visit that technicians and managers both see.
import icons { Icon }
import ../../src/visits { Stop, Summary }
import ./parts { needs_paper_text }

pub view StageBadge(visit: Summary) {
  match visit.stage {
    :coming => <span class="badge primary">"Posted"</span>
    :today => <span class="badge primary">"Today"</span>
    :unrecorded => <span class="badge warning">"Not recorded"</span>
    :canceled => <span class="badge">"Canceled"</span>
    :all_entered => <span class="badge success">"All entered"</span>
    :some_missed => <span class="badge danger">"Not entered: {visit.missed.join(", ")}"</span>
  }
}

// The doors of a visit, strung along their pipe from the top floor down.
pub view Riser(stops: List<Stop>, is_posted: Bool, action: view(Stop)) {
  <ol class="riser">
    for stop in stops {
      <li
        class.entered={stop.outcome == :entered}
        class.shut={stop.outcome is some(:no_answer | :refused)}
      >
        <div class="door">
          <strong>{stop.door.label}</strong><small>"Floor {stop.door.floor}"</small>
        </div>
        <div class="residents">
          if is_posted { <Residents stop={stop}/> }
        </div>
        if stop.outcome is some(outcome) {
          <span
            class="badge"
            class.success={outcome is :entered}
            class.danger={outcome is not :entered}
          >
            {outcome.title}
          </span>
        }
        action(stop)
      </li>
    }
  </ol>
}

view Residents(stop: Stop) {
  if stop.needs_paper {
    <p class="warning">{needs_paper_text}</p>
  } else if stop.residents.is_empty() {
    <p class="warning">"Nobody here got the notice in the app"</p>
  }
  for resident in stop.residents {
    <p>
      "{resident.name} "
      if not resident.has_accepted {
        <small class="warning">"Hasn't accepted their invitation"</small>
      } else if resident.is_read {
        <small class="success"><Icon name={icons.check_check}/>"Read"</small>
      } else {
        <small class="muted">"Not read yet"</small>
      }
    </p>
    if not resident.note.is_blank() { <q>{resident.note}</q> }
  }
}
