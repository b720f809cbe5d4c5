// A slider, with its name before it and its reading after it. It only reports amounts in its range.
pub view Slider(label: Str, reading: Str, least: Int, most: Int, amount: Int, on.slide: Int) {
  // A finger moves the slider as it comes down, so a touch that turns into a scroll is put back.
  var amount_before: Int? = none

  <label class="slider">
    <span>{label}</span>
    <input
      type="range"
      aria-label={label}
      aria-valuetext={reading}
      min={least}
      max={most}
      value={amount}
      on.input={on.slide(value.clamp(least, most))}
      on.pointerdown={@amount_before = amount}
      on.pointercancel={if @amount_before.take() is some(before) { on.slide(before) }}
    />
    <span class="reading">{reading}</span>
  </label>
}
