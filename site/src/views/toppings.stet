// The pictures of the toppings. Each fits in a circle of radius 1, which is its footprint.
import ../rules/decoration { Color, Kind }

pub view ToppingArt(kind: Kind, color: Color) {
  <g
    fill={color.main}
    stroke={color.deep}
    stroke-width="0.035"
    stroke-linejoin="round"
    stroke-linecap="round"
  >
    match kind {
      :rose => <Rose color={color}/>
      :daisy => <Daisy/>
      :blossom => <Blossom color={color}/>
      :strawberry => <Strawberry/>
      :heart => <Heart color={color}/>
      :star => <Star color={color}/>
      :swirl => <Swirl/>
    }
  </g>
}

pub view ToppingIcon(kind: Kind, color: Color) {
  <svg class="topping-icon" viewBox="-1 -1 2 2" aria-hidden="true">
    <ToppingArt kind={kind} color={color}/>
  </svg>
}

const rose_petal = "M0 0C.2-.5.7-.62.9-.3Q1 0 .9.3C.7.62.2.5 0 0Z"

view Rose(color: Color) {
  for petal in 0..6 {
    <path d={rose_petal} fill={color.pale} transform="rotate({petal * 60})"/>
  }
  for petal in 0..5 {
    <path d={rose_petal} transform="rotate({petal * 72 + 30}) scale(.76)"/>
  }
  for petal in 0..4 {
    <path d={rose_petal} transform="rotate({petal * 90 + 10}) scale(.52)" stroke-width=".07"/>
  }
  <circle r=".27"/>
  <path
    d="M0 0a.05.05 0 0 1 .1 0a.11.11 0 0 1-.22 0a.17.17 0 0 1 .3-.1"
    fill="none"
    stroke-width=".05"
  />
}

view Daisy() {
  for petal in 0..12 {
    <ellipse cx=".58" rx=".4" ry=".16" transform="rotate({petal * 30})"/>
  }
  <circle r=".3" fill="#f7c33c" stroke="#b98a12"/>
  <circle cx="-.08" cy="-.09" r=".09" fill="#fde9a4" stroke="none"/>
}

view Blossom(color: Color) {
  for petal in 0..5 {
    <g transform="rotate({petal * 72 - 90})">
      <path d="M0 0C.3-.55.85-.55.95-.16L.86 0L.95.16C.85.55.3.55 0 0Z"/>
      <path d="M.1 0H.5" stroke={color.pale} stroke-width=".07"/>
      <circle cx=".52" r=".06" fill={color.pale} stroke="none"/>
    </g>
  }
  <circle r=".16" fill="#f7c33c" stroke="#b98a12"/>
}

const seeds = [(-0.45, -0.15), (0.0, -0.1), (0.45, -0.15), (-0.25, 0.2), (0.25, 0.2), (0.0, 0.55)]

view Strawberry() {
  <path d="M0 .97C-.35.9-.8.25-.8-.22C-.8-.72-.3-.72 0-.62C.3-.72.8-.72.8-.22C.8.25.35.9 0 .97Z"/>
  for i, (x, y) in seeds key i {
    <ellipse cx={x} cy={y} rx=".04" ry=".07" fill="#fde9a4" stroke="none"/>
  }
  <path
    d="M0-.96L.12-.7L.52-.76L.3-.56L.44-.36L.12-.46L0-.28L-.12-.46L-.44-.36L-.3-.56L-.52-.76L-.12-.7Z"
    fill="#5fa86f"
    stroke="#33704a"
  />
}

view Heart(color: Color) {
  <path d="M0 .93C-.45.55-.88.2-.88-.24C-.88-.76-.2-.88 0-.42C.2-.88.88-.76.88-.24C.88.2.45.55 0 .93Z"/>
  <path d="M-.66-.2Q-.66-.5-.38-.5" fill="none" stroke={color.pale} stroke-width=".1"/>
}

view Star(color: Color) {
  for point in 0..5 {
    <g transform="rotate({point * 72})">
      <path d="M0 0L-.29-.4L0-.98Z" fill={color.pale}/>
      <path d="M0 0L.29-.4L0-.98Z"/>
    </g>
  }
}

view Swirl() {
  for ridge in 0..9 {
    <path
      d="M0 0C.25-.45.75-.45.97 0C.9.3.7.52.6.52C.65.15.35-.12 0 0Z"
      transform="rotate({ridge * 40})"
    />
  }
}
