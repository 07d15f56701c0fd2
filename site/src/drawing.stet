// Drawings of pots, for glazes and for the pots that have no photo.
import ../../src/rows { Shape, Swatch }

// A glaze runs through three colors, from the rim down to the foot.
data Paint { top: Literal, middle: Literal, bottom: Literal, crackles: Bool = false }

table paint_of(swatch: Swatch) -> Paint {
  :white     => Paint { top: "#fbf7ee", middle: "#efe7d6", bottom: "#c9bda6", crackles: true }
  :turquoise => Paint { top: "#8fdcd2", middle: "#35a8a6", bottom: "#1c6f7a", crackles: true }
  :copper    => Paint { top: "#f0b27a", middle: "#c1602c", bottom: "#3f8f7f" }
  :rainbow   => Paint { top: "#e2a13c", middle: "#a5426d", bottom: "#2f6f9f" }
  :cobalt    => Paint { top: "#7d9be0", middle: "#30509f", bottom: "#1c2b63" }
  :green     => Paint { top: "#c3d99a", middle: "#7aa35f", bottom: "#41693f", crackles: true }
  :amber     => Paint { top: "#f6dc8c", middle: "#dfa43a", bottom: "#9c6420", crackles: true }
  :red       => Paint { top: "#e7836b", middle: "#b52f28", bottom: "#681a1c" }
  :smoke     => Paint { top: "#b9b3ab", middle: "#6a645e", bottom: "#2e2a27", crackles: true }
}

// An outline in a box of 100 by 100. `mouth` and `foot` are half widths, and `rim` is the top's y.
data Outline { path: Literal, rim: Int, mouth: Int, foot: Int }

fn outline_of(shape: Shape) -> Outline {
  match shape {
    :bowl => Outline {
      path: "M17 42C16 66 26 82 39 85H61C74 82 84 66 83 42Z",
      rim: 42,
      mouth: 33,
      foot: 12,
    }
    :cup => Outline {
      path: "M29 30C27 48 27 68 32 80Q34 85 39 85H61Q66 85 68 80C73 68 73 48 71 30Z",
      rim: 30,
      mouth: 21,
      foot: 12,
    }
    :vase => Outline {
      path: "M37 14C42 22 42 28 34 35C20 47 26 70 38 85H62C74 70 80 47 66 35C58 28 58 22 63 14Z",
      rim: 14,
      mouth: 13,
      foot: 12,
    }
    :bottle => Outline {
      path: "M44 11C47 20 47 32 41 39C20 50 21 75 37 85H63C79 75 80 50 59 39C53 32 53 20 56 11Z",
      rim: 11,
      mouth: 6,
      foot: 13,
    }
    :jar => Outline {
      path: "M36 24V29C12 38 14 72 36 85H64C86 72 88 38 64 29V24Z",
      rim: 24,
      mouth: 14,
      foot: 14,
    }
    :dish => Outline {
      path: "M8 62C14 76 28 84 38 85H62C72 84 86 76 92 62Z",
      rim: 62,
      mouth: 42,
      foot: 14,
    }
  }
}

// Several glazes go side by side, since none of them comes first.
pub view PotDrawing(shape: Shape, swatches: List<Swatch>) {
  live outline = outline_of(shape)
  live depth = F64(@outline.mouth) / 6.0

  <svg class="drawing" viewBox="0 0 100 100" aria-hidden="true">
    <ellipse cx="50" cy="89" rx={@outline.foot + 14} ry="3" fill="black" opacity="0.14"/>
    <rect
      x={50 - @outline.foot}
      y="83"
      width={2 * @outline.foot}
      height="6"
      rx="1.5"
      fill="#211c19"
    />
    for i, swatch in swatches key i {
      start = 100 * i / swatches.size

      // Each covers the pot from its start onward. The seam tells apart two that look alike.
      if i > 0 {
        <path d={@outline.path} fill="#2a2420" style.clip-path="inset(0 0 0 {start - 1}%)"/>
      }
      <g style.clip-path="inset(0 0 0 {start}%)">
        <path d={@outline.path} fill="url(#glaze-{Int(swatch)})" stroke="#0003" stroke-width="0.5"/>
        if paint_of(swatch).crackles { <path d={@outline.path} fill="url(#crackle)"/> }
      </g>
    }
    <path d={@outline.path} fill="url(#sheen)"/>
    <ellipse
      cx="50"
      cy={@outline.rim}
      rx={@outline.mouth}
      ry={@depth}
      fill={paint_of(swatches[0]).bottom}
      stroke="#3a332f"
      stroke-width="0.8"
    />
  </svg>
}

// The gradients and the pattern that every drawing refers to. The layout draws this once.
pub view Paints() {
  <svg class="sr-only" aria-hidden="true">
    <defs>
      for swatch in Swatch.all key swatch {
        paint = paint_of(swatch)
        <linearGradient id="glaze-{Int(swatch)}" x1="0.3" y1="0" x2="0.6" y2="1">
          <stop offset="0" stop-color={paint.top}/>
          <stop offset="0.55" stop-color={paint.middle}/>
          <stop offset="1" stop-color={paint.bottom}/>
        </linearGradient>
      }
      <radialGradient id="sheen" cx="0.32" cy="0.42" r="0.8">
        <stop offset="0" stop-color="white" stop-opacity="0.4"/>
        <stop offset="0.35" stop-color="white" stop-opacity="0"/>
        <stop offset="0.36" stop-color="black" stop-opacity="0"/>
        <stop offset="1" stop-color="black" stop-opacity="0.35"/>
      </radialGradient>
      <pattern id="crackle" width="34" height="30" patternUnits="userSpaceOnUse">
        <path
          d="M0 9L8 12L13 5L11 0M13 5L23 8L27 0M23 8L25 16L34 9M8 12L10 21L0 23M10 21L18 23L25 16L29 24L34 23M18 23L11 30M29 24L27 30"
          fill="none"
          stroke="#2a2420"
          stroke-width="0.4"
          opacity="0.6"
        />
      </pattern>
    </defs>
  </svg>
}
