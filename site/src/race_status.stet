import ../../src/races { Stage }

pub view RaceStatus(stage: Stage) {
  match stage {
    :no_times => <span class="status">"No times yet"</span>
    :provisional => <span class="status warning">"Provisional results"</span>
    :final => <span class="status success">"Final results"</span>
  }
}
