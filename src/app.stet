// What the user is looking at. This module knows nothing about the terminal.
import ./comparison { Comparison }
import ./culprit
import ./rect { Direction, Rect }
import ./tiles { Block }
import ./tree { Node }

pub type App {
  pub readonly comparison: Comparison? = none,
  // The top folder, and then each node that has been zoomed into. The last one fills the map.
  pub readonly trail: List<Frozen<Node>>,
  pub readonly area: Rect,
  pub readonly blocks: Frozen<List<Block>>,
  // The selection is kept by name, because a resize changes what's gathered.
  selected_name: Text?,
  pub readonly has_just_jumped: Bool = false,
  // The list of changes covers the map, which stays as it was.
  pub readonly is_list_open: Bool = false,
  pub readonly chosen_line: Size = 0,
}
  claim not @trail.is_empty()
  claim tiles.shows(@blocks.value, @trail[@trail.size - 1], @area)
  // No key changes the tree, or what it was compared with.
  claim every method {
    identical(@trail[0], (old @trail)[0]) and @comparison == old @comparison
  }

// The map shows the folder that explains the growth, or the top folder if that hasn't grown.
spec fn is_at_culprit(app: App) -> Bool {
  top = app.trail[0]
  if top.kind is :file or culprit.grown(top.value) <= 0 { return app.trail.size == 1 }
  culprit.is_answer(app.trail, 0) and culprit.is_fair(app.trail)
}

pub fn App.new(take top: Node) -> App {
  claim result.trail == [Frozen.of(old top)] and result.comparison is none

  App.at_top(Frozen.of(top))
}

// It starts at the folder that explains the growth.
pub fn App.comparing(take comparison: Comparison) -> App {
  claim identical(result.trail[0], (old comparison).top) and result.comparison == old comparison
  claim is_at_culprit(result)

  var app = App.at_top(comparison.top)
  app.comparison = comparison
  app.jump_to_growth()
  app
}

// It has no blocks until it's given a size.
fn App.at_top(take top: Frozen<Node>) -> App {
  App {
    trail: [top],
    area: Rect { x: 0, y: 0, width: 0, height: 0 },
    blocks: Frozen.of([]),
    selected_name: none,
  }
}

pub fn App.current(self) -> Frozen<Node> { @trail[@trail.size - 1] }

// Returns the position of the selected block. It's the largest until the user chooses another.
pub fn App.selected(self) -> Size? {
  if @blocks.value.is_empty() { return none }
  name = @selected_name else return 0
  @blocks.value.find_where(block => block.node.value.stands_for(name))
}

pub fn App.selected_node(self) -> Frozen<Node>? { @blocks.value[try @selected()].node }

pub fn App.resize(edit self, width: Size, height: Size) {
  area = Rect { x: 0, y: 0, width, height }
  if area == @area { return }
  @blocks = Frozen.of(tiles.nest(@current(), area))
  @area = area
}

pub fn App.move(edit self, direction: Direction) {
  @has_just_jumped = false
  from = @selected() else return
  rects = @blocks.value.map(block => block.rect)
  to = rect.neighbor(rects, rects[from], direction) else return
  @selected_name = @blocks.value[to].node.value.first_name()
}

pub fn App.zoom_in(edit self) {
  @has_just_jumped = false
  node = @selected_node() else return
  if @current().children.is_empty() { return }
  @go_to(@trail + [node], none)
}

pub fn App.zoom_out(edit self) { @zoom_out_to(@trail.size - 1) }

pub fn App.zoom_to_top(edit self) { @zoom_out_to(1) }

// Zooms to the folder that explains most of the growth, or to the top if there's none, and selects
// what grew most there.
pub fn App.jump_to_growth(edit self) {
  claim if @comparison is none { identical(self, old self) } else { is_at_culprit(self) }

  if @comparison is none { return }
  top = @trail[0]
  @show_growth_in(culprit.find(top) else [top])
  @has_just_jumped = true
}

pub fn App.open_list(edit self) { @is_list_open = @comparison is not none }

pub fn App.close_list(edit self) { @is_list_open = false }

pub fn App.choose_line(edit self, line: Size) { @chosen_line = line }

// Closes the list, and zooms to the chosen line's folder, or to the one that held it.
pub fn App.show_chosen_line(edit self) {
  comparison = @comparison else return
  var trail: List<Frozen<Node>> = [@trail[0]]
  if comparison.changes.lines.get(@chosen_line)?.place is some(:folder(names, mark)) {
    for name in if mark == :removed { names[..names.size - 1] } else { names[..] } {
      folder = trail[trail.size - 1].children.first_where(child => child.name == name)
      trail.push(folder else panic("a folder that isn't removed is on the map"))
    }
  }

  @show_growth_in(trail)
  @has_just_jumped = false
  @is_list_open = false
}

// Zooms to the trail's last folder, and selects what grew most there.
fn App.show_growth_in(edit self, take trail: List<Frozen<Node>>) {
  proved require not trail.is_empty() and identical(trail[0], @trail[0])

  grew_most = trail[trail.size - 1].children.max_by(child => culprit.grown(child.value))?.name
  @go_to(trail, grew_most)
}

// Keeps this many levels of the trail, and selects the way back in.
fn App.zoom_out_to(edit self, levels: Size) {
  @has_just_jumped = false
  if levels == 0 or levels >= @trail.size { return }
  @go_to(copy @trail[..levels], @trail[levels].value.first_name())
}

fn App.go_to(edit self, take trail: List<Frozen<Node>>, take selected_name: Text?) {
  proved require not trail.is_empty() and identical(trail[0], @trail[0])

  @blocks = Frozen.of(tiles.nest(trail[trail.size - 1], @area))
  @trail = trail
  @selected_name = selected_name
}
