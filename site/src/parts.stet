// Small pieces that several screens draw.
import icons { Icon }

pub fn points_text(points: Int) -> Text { points.with_noun("point", "points") }

// A topic has the same color wherever it's shown.
pub view TopicBadge(topic: Str) {
  <span class="badge hue-{topic.bytes.sum(byte => Int(byte)) % 6 + 1}">{topic}</span>
}

pub view BackLink(children: view(), ...a) {
  <nav><a class="back" ...><Icon name={icons.arrow_left}/>children()</a></nav>
}
