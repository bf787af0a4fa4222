// What the guide can have in her hand, and how fast she lets time run.

pub table Tool | label: Str | keys: Str | hint: Str {
  crack        | "Crack"    | "1"       | "Scratch a crack down from the grass, and the rain will widen it."
  clay         | "Clay"     | "2"       | "Lay a bed of clay. Water runs along it, and drips from its lower end."
  eraser       | "Erase"    | "3"       | "Rub out cracks and clay. What has dissolved stays dissolved."
  rain         | "Rain"     | "4"       | "Press and hold to bring a cloudburst over one spot."
  lamp         | "Lamp"     | "5"       | "Tap in a chamber to stand a lamp there, or on a lamp to take it away."
  look         | "Look"     | "6"       | "Scroll or pinch to look closer, and drag to move about."
}

pub table Pace | label: Str | rate: F64 {
  paused       | "Pause"    | 0.0
  steady       | "Play"     | 1.0
  fast         | "Fast"     | 4.0
}
