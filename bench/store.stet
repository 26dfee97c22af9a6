// A tree like one that a backup tool scans: lopsided, with mostly small folders and a few huge
// ones.
import random
import ../simulated { Delays, Tree, root }
import ../treewalk { FolderId, ItemKind }

const deepest = 30

data Node { id: FolderId, parent: Size, depth: Size }

// Most folders have about ten files, and one in fifty has a link. One in a thousand has 2,000 to
// 20,000 files, and most of those are side by side with others like them.
pub fn build(folders: Size, seed: u64, delays: Delays) -> Tree {
  var tree = Tree.new(delays), rng = random.new(seed)
  var nodes: List<Node> = [Node { id: root, parent: 0, depth: 0 }]
  while nodes.size < folders {
    parent = rng.below(nodes.size)
    depth = nodes[parent].depth + 1
    if depth > deepest { continue }

    is_huge = rng.below(3500) == 0
    siblings = if is_huge and rng.chance(0.5) { 2 + rng.below(9) } else { 1 }
    for _ in 0..siblings {
      id = tree.add_folder(nodes[parent].id, name(edit rng, ""))
      nodes.push(Node { id, parent, depth })

      // A camera or a mail program starts all of its names alike.
      prefix = if is_huge and rng.chance(0.5) { "IMG_2026" } else { "" }
      files = if is_huge { 2000 + rng.below(18_001) } else { rng.below(21) }
      for _ in 0..files {
        tree.add(id, name(edit rng, prefix), :file(u64(rng.below(1 << 20))))
      }

      if rng.below(50) == 0 { tree.add(id, name(edit rng, ""), link(edit rng, nodes)) }
    }
  }

  tree
}

// A link in the newest folder leads back up, to another recent folder, or nowhere.
fn link(edit rng: random.Rng, nodes: [Node]) -> ItemKind {
  match rng.below(3) {
    0 => :link(nodes[nodes[nodes.size - 1].parent].id)
    1 => :link(nodes[nodes.size - 1 - rng.below(nodes.size / 2)].id)
    else => :link(none)
  }
}

// Returns 5 to 40 bytes.
fn name(edit rng: random.Rng, prefix: Str) -> Text {
  letters = "abcdefghijklmnopqrstuvwxyz0123456789"
  size = max(5 + rng.below(36), prefix.size + 5)
  var text = Text(prefix)
  while text.size < size {
    at = rng.below(letters.size)
    text.add(letters[at..at + 1])
  }

  text
}
