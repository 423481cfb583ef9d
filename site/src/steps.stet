// The numbered directions, as they're shown beside the map and on their own sheet.
import ./rules/directions { Directions }

// `done` says which steps to tick off.
pub view Steps(directions: Directions, done: [Bool] = [], on.point: Int?) {
  <p class="opening">{directions.opening}</p>
  <ol class="steps">
    for i, step in directions.steps key i {
      <li
        class.rowed={step.way == :row}
        class.done={done.get(i) else false}
        on.pointerenter={on.point(i)}
        on.pointerleave={on.point(none)}
      >
        <b class="order">{step.order}</b>{step.hint}
        for turn, warning in step.warnings key turn {
          " " <strong class="warning">{warning}</strong>
        }
      </li>
    }
  </ol>
  <p class="ending">"Now dig! The chest is under your feet."</p>
}
