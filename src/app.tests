import random
import ./comparison { Snapshot }
import ./samples { many_files, random_sketch, tree_of }

fn opened(sketch: Str, width: Size = 80, height: Size = 21) -> App {
  var app = App.new(tree_of(sketch))
  app.resize(width, height)
  app
}

fn App.selection(self) -> Node { (@selected_node() else panic("nothing is selected")).value }

// Returns the paths of the files and empty folders that the arrows and Enter lead to.
fn reachable_paths(start: App, zooms_left: Int) -> List<Text> {
  if start.current().children.is_empty() {
    items = start.trail[1..].filter(node => node.kind is not :gathered)
    return [items.map(node => "/{node.name}").join("")]
  }

  expect zooms_left > 0

  var seen = Set<Size?>(), waiting: List<App> = [start], paths = List<Text>()
  while waiting.pop() is some(app) {
    if not seen.add(app.selected()) { continue }
    for direction in Direction.all {
      var moved = copy app
      moved.move(direction)
      waiting.push(moved)
    }

    var zoomed = copy app
    zoomed.zoom_in()
    paths.append(reachable_paths(zoomed, zooms_left - 1))
    zoomed.zoom_out()
    expect zoomed.trail.size == app.trail.size and zoomed.selected() == app.selected()
  }

  paths
}

test "the arrows and Enter reach every file, in just one way" (
  sizes: List<u16>,
  width: u8,
  height: u8,
) {
  sketch = "a=1 " + List.filled_by(sizes.size, index => "f{index}={sizes[index]}").join(" ")
  app = opened(sketch, 16 + width % 80, 4 + height % 30)
  expect reachable_paths(app, sizes.size + 2).sorted()
    == app.current().children.map(child => "/{child.name}").sorted()
}

test "any of thousands of equal files is a few zooms away" {
  expect reachable_paths(opened("big=900000 {many_files(2000, each(0, 1))}"), 4).size == 2001
}

fn paths_below(node: Node, path: Str) -> List<Text> {
  if node.children.is_empty() { return [path] }
  node.children.flat_map(child => paths_below(child.value, "{path}/{child.name}"))
}

test "they reach every item of a nested tree too, and Esc comes back to the same block" (
  seed: u64,
) {
  var rng = random.new(seed)
  sketch = "{random_sketch(edit rng, 4)} {many_files(1 + rng.below(12), rng.below(3))}"
  start = opened(sketch, 8 + rng.below(40), 4 + rng.below(12))
  expect reachable_paths(start, 30).sorted() == paths_below(start.current().value, "").sorted()
}

test "the selection survives a resize that gathers it" {
  var app = opened("a=900 b=60 c=30 d=10 e=1")
  app.move(:right)
  app.move(:down)
  name = app.selection().name
  expect name == "c"
  app.resize(20, 5)
  expect app.selection().kind is :gathered
  app.resize(0, 0)
  app.resize(80, 21)
  expect app.selection().name == name
}

type Step = move(Direction) | zoom_in | zoom_out | zoom_to_top | resize(u8, u8)

test "whatever the user does, a block is selected and the blocks add up" (steps: List<Step>) {
  var app = opened("a/b/c=500 a/b/d=1 a/b/e=1 a/f? g=400 h/ {many_files(40, 2)}")
  for step in steps {
    match step {
      :move(direction) => app.move(direction)
      :zoom_in => app.zoom_in()
      :zoom_out => app.zoom_out()
      :zoom_to_top => app.zoom_to_top()
      :resize(width, height) => app.resize(1 + width % 90, 1 + height % 30)
    }

    expect app.selected() is not none
    expect app.blocks.value.sum(block => block.node.bytes) == app.current().bytes
  }
}

test "every line of the list leads to a folder on the map" (seed: u64) {
  var rng = random.new(seed)
  now = Snapshot { top: tree_of(random_sketch(edit rng, 4)), scanned: Moment.epoch() }
  older = Snapshot { ..now, top: tree_of(random_sketch(edit rng, 4)) }
  var app = App.comparing(Comparison.of(now, older))
  app.resize(80, 20)
  lines = (app.comparison else panic("it was just compared")).changes.lines
  for at, line in copy lines {
    app.choose_line(at)
    app.show_chosen_line()
    reached = app.trail[1..].map(node => copy node.name)
    expect app.current().kind is not :file and app.selected() is not none
    expect match line.place {
      :elsewhere => reached.is_empty()
      :folder(names, some(:removed)) => reached == names[..names.size - 1]
      :folder(names, _) => reached == names
    }
  }
}
