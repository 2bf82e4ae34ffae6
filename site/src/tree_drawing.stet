// The whole tree in one picture. A branch has the color of the lab that opened it, or is dotted if
// it's bare.
import extra/zoomable { Zoomable }
import ../../src/coverage { Node }
import ./fan { Joint, Limb }
import ./parts { color_number }

// A narrower order's name would run into its neighbor's.
const least_labeled_degrees = 1.8

pub view TreeDrawing(nodes: [Node]) {
  live depth = 1 + Int(nodes.last()?.branch.rank else :order)

  live limbs =
    fan.limbs(nodes.map(it => Joint { id: it.branch.id, parent_id: it.branch.parent_id }))

  <Zoomable label="The tree">
    <svg class="fan" viewBox="-420 -420 840 840">
      // The bare limbs come first, so that they're behind the rest.
      for is_bare in [true, false] key is_bare {
        for i, node in nodes if (node.species == 0) == is_bare key node.branch.id {
          <LimbLine node={node} limb={@limbs[i]} depth={@depth}/>
        }
      }
      <circle class="root" r="9"/>
    </svg>
  </Zoomable>
}

fn describe(node: Node) -> Text {
  if node.opened_by is some(lab) {
    "{node.branch.name}, opened by {lab.name}"
  } else {
    "{node.branch.name}, still bare"
  }
}

view LimbLine(node: Node, limb: Limb, depth: Int) {
  live branch = node.branch
  live tip = fan.point(limb.angle(), limb.radius(depth))
  live color = color_number(node.opened_by?.number else 0)

  <g class="limb {@branch.rank.name} color-{@color}" class.bare={node.opened_by is none}>
    <a
      href="/tree?branch={@branch.id}"
      tabindex="-1"
      aria-label={describe(node)}
      data-tip={describe(node)}
    >
      <path d={limb.path(depth)}/>
      <circle cx={@tip.0} cy={@tip.1}/>
      if @branch.rank is :order {
        <path class="band" d={limb.arc(fan.rim + 14.0)}/>
        if limb.end - limb.start >= least_labeled_degrees {
          <OrderName name={@branch.name} limb={limb}/>
        }
      }
    </a>
  </g>
}

// A name on the left half is turned over, so that it isn't upside down.
view OrderName(name: Str, limb: Limb) {
  live is_left = limb.angle() > 180.0
  live distance = fan.rim + 26.0

  <text
    transform="rotate({limb.angle() + (if @is_left { 90.0 } else { -90.0 })})"
    x={if @is_left { -@distance } else { @distance }}
    text-anchor={if @is_left { "end" } else { "start" }}
  >
    {name}
  </text>
}
