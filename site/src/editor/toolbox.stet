import ../desk
import ../drawing/keep_out { KeepOutPicture }
import ../drawing/stamps { StampPicture }
import ../rules/pen { Tool }
import ../rules/sketch { Stamp }

pub view Toolbox() {
  <div class="toolbox">
    <Group title="1. Coasts">
      <ToolButton tool={:island} label="Island"/>
      <ToolButton tool={:water} label="Water"/>
    </Group>
    <Group title="2. Landmarks">
      for stamp in Stamp.all { <ToolButton tool={:stamp(stamp)} label={stamp.label}/> }
      <ToolButton tool={:keep_out} label="Keep out"/>
    </Group>
    <Group title="3. The way">
      <ToolButton tool={:trail} label="Trail"/>
      <ToolButton tool={:eraser} label="Eraser"/>
    </Group>
  </div>
}

view Group(title: Str, children: view()) {
  <div class="group" role="group" aria-label={title}>
    <h2>{title}</h2>
    children()
  </div>
}

view ToolButton(tool: Tool, label: Str) {
  <button
    class="plain tool"
    class.two-words={label.contains(" ")}
    aria-pressed={desk.tool == tool}
    on.click={desk.pick_up(tool)}
  >
    <svg viewBox="-20 -20 40 36" aria-hidden="true" stroke-linecap="round" stroke-linejoin="round">
      match tool {
        :island => <path
          class="isle"
          d="M-15 2L-12 -7L-5 -8L-1 -14L8 -12L9 -6L16 -2L12 7L4 6L-1 12L-10 9Z"
        />
        :water => <path
          class="waves"
          d="M-16 -9q4 -5 8 0t8 0t8 0t8 0M-16 -1q4 -5 8 0t8 0t8 0t8 0M-16 7q4 -5 8 0t8 0t8 0t8 0"
        />
        :stamp(stamp) => <StampPicture stamp={stamp}/>
        :keep_out => <KeepOutPicture/>
        :trail => {
          <path class="dots" d="M-15 10Q-14 -2 -6 3T4 -1"/>
          <path class="cross" d="M6 -14L16 -4M16 -14L6 -4"/>
        }
        :eraser => <path class="isle" d="M-13 3L3 -13L14 -2L1 11H-5ZM-6 -4L5 7M1 11H14"/>
      }
    </svg>
    {label}
  </button>
}
