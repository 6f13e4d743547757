// A sitting wolf that faces right, with its paws at the origin. It's about 120 units tall.
pub view Silhouette(is_howling: Bool) {
  <g class="wolf" class.howling={is_howling}>
    <path d="M-28-14C-38-10-48-15-56-14C-62-13-67-9-70-5L-65-5L-67-2C-56 2-40 1-26 0Z"/>
    <path d="M-28 0C-37-8-35-26-25-37C-20-43-15-48-12-55L-15-55L-10-64L-12-64L-7-73L-9-73L-2-86L20-80L25-66L22-67L25-56L22-57C23-48 20-41 19-34L18-7C22-6 25-3 24 0H11L9-29C7-24 4-21 1-19C2-14 0-9-3-6C3-6 7-4 7 0Z"/>
    <g class="head">
      <path d="M2-64C-4-70-6-78-5-85L-18-93C-14-96-10-96-7-96L-11-100C-6-101-2-100 1-99C3-102 6-103 11-105L22-119C25-120 28-118 27-115L19-99L24-92C22-86 23-80 22-74L10-62Z"/>
      <path class="jaw" d="M17-99L30-111L32-108L24-93L14-86Z"/>
    </g>
    if is_howling {
      <g class="ripples" transform="translate(30 -116)">
        for _ in 0..3 { <path d="M-8-70A70 70 0 0 1 69-12"/> }
      </g>
    }
  </g>
}
