// A slider, with its name before it and its reading after it. It only reports amounts in its range.
pub view Slider(
  label: Str,
  reading: Str,
  least: Int,
  most: Int,
  amount: Int,
  on.slide: Int,
  ...input,
) {
  <label class="slider">
    <span>{label}</span>
    <input
      type="range"
      aria-label={label}
      aria-valuetext={reading}
      min={least}
      max={most}
      value={amount}
      on.input={on.slide(value.clamp(least, most))}
      ...
    />
    <span class="reading">{reading}</span>
  </label>
}
