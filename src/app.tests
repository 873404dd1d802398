import ./samples { many_files, tree_of }

fn opened(sketch: Str, width: Size = 80, height: Size = 21) -> App {
  var app = App.new(tree_of(sketch))
  app.resize(width, height)
  app
}

fn App.selection(self) -> Node { (@selected_node() else panic("nothing is selected")).value }

// Returns the names of the files that the arrows and Enter lead to.
fn reachable_files(start: App, zooms_left: Int) -> List<Text> {
  if start.current().kind is :file { return [start.current().name] }
  expect zooms_left > 0

  var seen = Set<Size?>(), waiting: List<App> = [start], names = List<Text>()
  while waiting.pop() is some(app) {
    if not seen.add(app.selected()) { continue }
    for direction in Direction.all {
      var moved = copy app
      moved.move(direction)
      waiting.push(moved)
    }

    var zoomed = copy app
    zoomed.zoom_in()
    names.append(reachable_files(zoomed, zooms_left - 1))
  }

  names
}

test "the arrows and Enter reach every file, in just one way" (
  sizes: List<u16>,
  width: u8,
  height: u8,
) {
  sketch = "a=1 " + List.filled_by(sizes.size, index => "f{index}={sizes[index]}").join(" ")
  app = opened(sketch, 16 + width % 80, 4 + height % 30)
  expect reachable_files(app, sizes.size + 2).sorted()
    == app.current().children.map(child => copy child.name).sorted()
}

test "any of thousands of equal files is a few zooms away" {
  expect reachable_files(opened("big=900000 {many_files(2000, each(0, 1))}"), 4).size == 2001
}

test "the selection survives a resize that gathers it" {
  var app = opened("a=900 b=60 c=30 d=10 e=1")
  app.move(:right)
  app.move(:down)
  name = app.selection().name
  expect name == "c"
  app.resize(20, 5)
  expect app.selection().kind is :gathered
  app.resize(0, 0)
  app.resize(80, 21)
  expect app.selection().name == name
}

type Step = move(Direction) | zoom_in | zoom_out | zoom_to_top | resize(u8, u8)

test "whatever the user does, a block is selected and the blocks add up" (steps: List<Step>) {
  var app = opened("a/b/c=500 a/b/d=1 a/b/e=1 a/f? g=400 h/ {many_files(40, 2)}")
  for step in steps {
    match step {
      :move(direction) => app.move(direction)
      :zoom_in => app.zoom_in()
      :zoom_out => app.zoom_out()
      :zoom_to_top => app.zoom_to_top()
      :resize(width, height) => app.resize(1 + width % 90, 1 + height % 30)
    }

    expect app.selected() is not none
    expect app.blocks.value.sum(block => block.node.bytes) == app.current().bytes
  }
}
