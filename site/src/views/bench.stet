// The controls for folding and trimming, and what the page works out from them.
import icons { Icon }
import ../gestures
import ../rules/airframe { Airframe }
import ../rules/forecast { forecast }
import ../rules/paper { Fold, Paper }
import ../rules/patterns { Pattern, design_of }
import ../rules/plane { Shape, clip_micrograms, most_folds }
import ../workbench
import ./drawing { points }
import ./mat { Mat, half }
import ./slider { Slider }
import ./words { bend_words, clip_words, fold_words }

pub view Bench() {
  <section class="sheet bench" aria-label="Your plane">
    <Patterns/>
    <div class="drawing">
      <Mat
        shape={workbench.shape}
        turning={workbench.turning}
        on.slide_clip={gestures.change_plane(:clip(value))}
      />
      if workbench.can_put_back { <PutBack/> }
    </div>
    <div class="controls">
      <Folds/>
      <Trim/>
      <Figures shape={workbench.shape} airframe={workbench.airframe}/>
    </div>
  </section>
}

view Patterns() {
  <div class="patterns" role="group" aria-label="Patterns">
    <h2>"Fold"</h2>
    for pattern in Pattern.all {
      <button
        class="small ghost"
        aria-pressed={workbench.design.folds == design_of(pattern).folds}
        on.click={workbench.replace(design_of(pattern))}
      >
        {pattern.label}
      </button>
    }
  </div>
}

view PutBack() {
  <button
    class="small put-back"
    data-tip="Bring back the plane that you had before."
    on.click={workbench.put_back()}
  >
    <Icon name={icons.rotate_ccw}/>"Put back"
  </button>
}

view Folds() {
  folds = workbench.design.folds

  <div class="made">
    <p>
      <b>"{folds.size} of {most_folds} folds "</b>
      {fold_words(workbench.design)}
    </p>
    <button class="small" disabled={folds.is_empty()} on.click={gestures.change_plane(:unfold)}>
      <Icon name={icons.undo_2}/>"Unfold"
    </button>
  </div>
  <div class="folds" role="group" aria-label="Add a fold">
    for fold in Fold.all {
      can_add = workbench.design.can_add(fold)
      <button
        data-tip={fold.description}
        disabled={not can_add}
        on.click={gestures.change_plane(:fold(fold))}
      >
        <FoldDiagram paper={workbench.shape.paper} fold={if can_add { some(fold) } else { none }}/>
        {fold.label}
      </button>
    }
  </div>
}

// The paper as it is now, with the flap that a fold would turn over picked out.
view FoldDiagram(paper: Paper, fold: Fold?) {
  flap = fold.map(it => paper.crease(it))

  <svg viewBox="{(paper.length() - 310.0) / 2.0} -112 310 224" aria-hidden="true">
    for side in [-1, 1] {
      <g transform={half(side)}>
        <polygon points={points(paper.outline.corners)}/>
        if flap is some(crease) and paper.outline.cut(crease.reversed()) is some(part) {
          <polygon class="flap" points={points(part.corners)}/>
        }
      </g>
    }
  </svg>
}

view Trim() {
  design = workbench.design

  <div class="trim">
    <Slider
      label="Keel"
      reading="{design.keel} mm deep"
      least={10}
      most={50}
      amount={design.keel}
      on.slide={gestures.change_plane(:keel(value))}
    />
    <Slider
      label="Tail"
      reading={bend_words(design)}
      least={-10}
      most={40}
      amount={design.bend}
      on.slide={gestures.change_plane(:bend(value))}
    />
    // The slider runs backward, so that it moves the same way as the clip in the drawing.
    <Slider
      label="Paper clip"
      reading={clip_words(design)}
      least={-50}
      most={0}
      amount={-design.clip}
      on.slide={gestures.change_plane(:clip(-value))}
    />
  </div>
}

fn grams(micrograms: Int) -> Text { "{(F64(micrograms) / 1e6).to_fixed(2)} g" }

fn balance_words(airframe: Airframe) -> Text {
  ahead = (airframe.margin * airframe.chord * 1000.0).round().to_int_clamped(-999, 999)
  if ahead == 0 { return "at the lift" }
  if ahead > 0 { "{ahead} mm ahead of lift" } else { "{-ahead} mm behind lift" }
}

// With the tail down, nothing else that's done to a plane makes it glide.
fn cure(shape: Shape, usual: Str) -> Text {
  if shape.bend < 0.0 {
    return "It can't glide with its tail down. Bend the tail up."
  }

  "For a glide, {usual}."
}

view Figures(shape: Shape, airframe: Airframe) {
  <dl class="figures">
    <div>
      <dt>"Wing area"</dt>
      <dd>"{(shape.wing_area() / 100.0).to_fixed(0)} cm²"</dd>
      <dd class="detail">"stalls past {airframe.limiting_angle.to_fixed(0)}°"</dd>
    </div>
    <div>
      <dt>"Balance"</dt>
      <dd>"{(shape.balance_point() - shape.paper.nose()).to_fixed(0)} mm back"</dd>
      <dd class="detail">{balance_words(airframe)}</dd>
    </div>
    <div>
      <dt>"Paper"</dt>
      <dd>{grams(shape.paper.micrograms())}</dd>
      <dd class="detail">"clip {grams(clip_micrograms)}"</dd>
    </div>
  </dl>
  match forecast(airframe) {
    :glides(speed, reach) => <p class="habit good">
      <b>"Glides "</b>
      "at {speed.to_fixed(1)} m/s in still air, and goes {reach.to_fixed(1)} m for each meter that it sinks."
    </p>
    :swoops => <p class="habit">
      <b>"Swoops. "</b>
      "After a firm throw it stalls again and again. For a steady glide, "
      if shape.bend > 0.0 { "flatten the tail a little." } else { "slide the clip forward." }
    </p>
    :dives => <p class="habit">
      <b>"Dives. "</b>{cure(shape, "bend the tail up or slide the clip back")}
    </p>
    :stalls => <p class="habit">
      <b>"Stalls. "</b>{cure(shape, "flatten the tail, or fold or clip more weight into the nose")}
    </p>
  }
}
