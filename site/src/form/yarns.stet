import icons { Icon }
import widgets/menus
import ../desk
import ../rules/colorway { Yarn, max_yarns }
import ../samples { Shade }
import ../swatch { Swatch }
import ../words
import ./entries

pub view YarnFields() {
  yarns = desk.order.colors.yarns

  <section>
    <h2>"Yarns"</h2>
    <ul class="yarns" tabindex="-1">
      for position, yarn in yarns key position { <YarnRow position={position} yarn={yarn}/> }
    </ul>
    <p class="hint">
      "Nm is the meters in a gram of yarn. A folded 2/28 is Nm{words.no_break_space}14. "
      "A yarn can't be removed while it's in use."
    </p>
    <menus.Menu class="add" disabled={yarns.size == max_yarns}>
      view label() { <Icon name={icons.plus}/> "Add a yarn" }
      for shade in Shade.all {
        <menus.MenuItem on.click={add(shade)}>
          <Swatch color={shade.color()}/>
          {shade.label}
        </menus.MenuItem>
      }
    </menus.Menu>
  </section>
}

// A cloth's yarns are usually all of one count, so a new one starts with the first one's.
fn add(shade: Shade) {
  desk.change_colors(it => it.add_yarn(shade.yarn(it.yarns[0].count)))
}

fn set(position: Size, yarn: Yarn) { desk.change_colors(it => it.set_yarn(position, yarn)) }

fn remove(position: Size) { desk.change_colors(it => it.remove_yarn(position)) }

view YarnRow(position: Size, yarn: Yarn) {
  live name = words.yarn_name(desk.order.colors, position)
  live is_used = desk.order.colors.uses(position)

  <li class="yarn">
    <input
      type="color"
      aria-label="Color of {@name}"
      value={yarn.color}
      on.change={set(position, Yarn { ..yarn, color: value })}
    />
    <input
      aria-label="Name of yarn {position + 1}"
      placeholder={@name}
      maxlength="60"
      value={yarn.name}
      on.change={set(position, Yarn { ..yarn, name: value })}
    />
    <span class="input">
      <input
        aria-label="Count of {@name}"
        inputmode="decimal"
        title={entries.count}
        value={yarn.count}
        on.change={set(position, Yarn { ..yarn, count: value })}
      />
      <span class="unit">"Nm"</span>
    </span>
    <button
      type="button"
      class="ghost icon"
      aria-label="Remove {@name}"
      data-tip="Remove"
      disabled={@is_used}
      on.click={remove(position)}
    >
      <Icon name={icons.x}/>
    </button>
  </li>
}
