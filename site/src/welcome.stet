// What people see before they're members.
import icons { Icon }
import ../../share/proposal { Dollars }
import ./method_screen { Example, Steps }
import ./sign_in { SignInForm }

pub view Welcome() {
  var cleos_trips: Dollars = 500

  <main class="flow welcome">
    <hgroup>
      <h1>"The Middle Budget"</h1>
      <p>"Everyone divides the club's money their own way, and the middle becomes the plan."</p>
    </hgroup>
    <div class="entrance">
      <SignInForm/>
      <Example cleos_trips={edit @cleos_trips}/>
    </div>
    <Steps/>
  </main>
}

pub view WaitingRoom() {
  <div class="empty">
    <Icon name={icons.door_open}/>
    <h1>"You're almost in"</h1>
    <p>"Ask your club's treasurer to let you in. The budgets will then show up here."</p>
  </div>
}
