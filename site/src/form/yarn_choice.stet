// Choosing one of the order's yarns for a part of the cloth.
import ../rules/colorway { Colorway }
import ../swatch { Swatch }
import ../words

pub view YarnField(label: Str, colors: Colorway, yarn: Size, on.choose: Size) {
  <label>
    {label}
    <YarnSelect label={label} colors={colors} yarn={yarn} on.choose={on.choose(value)}/>
  </label>
}

// This is for a row that has no room to show the label.
pub view YarnSelect(label: Str, colors: Colorway, yarn: Size, on.choose: Size) {
  <span class="yarn-select">
    <Swatch color={colors.yarns[yarn].color}/>
    <select aria-label={label} value={yarn} on.change={on.choose(value)}>
      for position, name in words.yarn_names(colors) key position {
        <option value="{position}">{name}</option>
      }
    </select>
  </span>
}
