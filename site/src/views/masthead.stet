import ../report/outlook { invented }

pub view Masthead() {
  <header class="masthead">
    <div>
      <h1>"Searching for an Arrival"</h1>
      <p>
        "Clerks at Port Louis spelled names as they heard them. Enter what your family remembers, and see who might fit together on one ship."
      </p>
      <p class="invented">{invented}</p>
    </div>
    <img src="./harbor.svg" alt="" width="520" height="150"/>
  </header>
}
