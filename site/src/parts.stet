// Small pieces that several screens use.

pub view TopicLabel(name: Str, hue: Int) { <span class="topic tint-{hue}">{name}</span> }
