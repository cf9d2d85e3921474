// The label and the unit round a number's input. The inputs report a value once it's entered, and
// not at each key, so that the "1" and the "15" on the way to 150 never reach the order.
pub view Field(label: Str, unit: Str, children: view()) {
  <label>
    "{label} "
    <span class="input">children() <span class="unit">{unit}</span></span>
  </label>
}
