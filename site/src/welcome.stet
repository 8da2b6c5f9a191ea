// What a visitor sees: a figure that says what the register is for, and the form to sign in.
import ./sign_in { SignInForm }

pub view Welcome() {
  <div class="welcome">
    <div class="stack">
      <hgroup>
        <h1>"Grid Box Register"</h1>
        <p>"Which grid is in which slot, who moved it, and how far a mix-up could have spread."</p>
      </hgroup>
      <GridFigure/>
    </div>
    <SignInForm/>
  </div>
}

view GridFigure() {
  <figure class="framed">
    <svg viewBox="0 0 440 270" role="img" aria-label="A specimen grid, much enlarged">
      <g transform="translate(130 120)"><EnlargedGrid/></g>
      <path d="M32.5 135V250M227.5 135V250M32.5 243H227.5M41 239l-8.5 4l8.5 4M219 239l8.5 4l-8.5 4"/>
      <text x="130" y="238" text-anchor="middle">"3.05 mm"</text>
      <Pointer number={1} x={190} y={58} name="Rim"/>
      <Pointer number={2} x={182} y={120} name="Mesh"/>
      <Pointer number={3} x={130} y={172} name="Your specimen"/>
    </svg>
    <figcaption>"Fig. 1. They all look like this, so record each one that you move."</figcaption>
  </figure>
}

// The holes that fit inside the rim, with a specimen lying over a few of them.
view EnlargedGrid() {
  <circle class="rim" r="97.5"/>
  for row in -6..=6 {
    for column in -6..=6 if row * row + column * column <= 37 {
      is_covered = column.abs() + (row - 3).abs() <= 2
      <rect
        class="hole"
        class.filled={is_covered}
        x={13 * column - 5}
        y={13 * row - 5}
        width="10"
        height="10"
      />
    }
  }
}

view Pointer(number: Int, x: Int, y: Int, name: Str) {
  <path d="M{x} {y}H280"/>
  <circle class="dot" cx={x} cy={y} r="2.5"/>
  <circle class="balloon" cx="280" cy={y} r="13"/>
  <text x="280" y={y + 5} text-anchor="middle">"{number}"</text>
  <text x="302" y={y + 5}>{name}</text>
}
