// Which of the workspace's tabs is showing.

pub table Tab | label: Str {
  floor       | "Floor"
  workload    | "Workload"
  volumes     | "Volumes"
  ledger      | "Every code"
  cards       | "Bin cards"
}

pub var shown = Tab.floor

pub fn show(tab: Tab) { @shown = tab }
