// The two steps that come before the soak.
import ../art/preparing { BrineJar, RinsingSieve }
import ../state
import ./checklist { Checklist }
import ./trail { Onward, StepTitle }

pub view FloatStep() {
  <div class="step">
    <figure class="picture"><BrineJar ticked={state.batch.ticked}/></figure>
    <div class="work">
      <StepTitle title="Float off the empty grains">
        "Five steps take dry seed to sprouts that are ready to sow. First, let salt water pick out the best grains."
      </StepTitle>
      <Checklist step={:float}/>
      <div class="row">
        <Onward to={:rinse}>"On to rinsing"</Onward>
        if not state.is_practice {
          <button class="onward" on.click={peek()}>"Peek at an example soak"</button>
        }
      </div>
    </div>
  </div>
}

fn peek() {
  state.open_example()
  trail.go_to(:soak)
}

pub view RinseStep() {
  <div class="step">
    <figure class="picture"><RinsingSieve ticked={state.batch.ticked}/></figure>
    <div class="work">
      <StepTitle title="Rinse the good seed">
        "The salt has done its job, and now all of it has to go."
      </StepTitle>
      <Checklist step={:rinse}/>
      <Onward to={:soak}>"On to soaking"</Onward>
    </div>
  </div>
}
