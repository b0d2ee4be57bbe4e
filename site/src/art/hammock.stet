// A hammock between two posts. It's drawn behind a pet, so that every leg can still be counted.
pub view Hammock(...svg) {
  <svg class="hammock" viewBox="0 80 220 122" aria-hidden="true" ...>
    <path class="digit-9" d="M3 198V92q5-8 10 0v106zM207 198V92q5-8 10 0v106z"/>
    <path class="rope" d="M13 100l17 28M207 100l-17 28"/>
    <path class="cloth" d="M27 124Q110 158 193 124C184 214 36 214 27 124z"/>
    <path class="stripe" d="M37 139Q110 184 183 139M48 160Q110 202 172 160"/>
    <path class="digit-1" d="M27 124C50 192 170 192 193 124C186 216 34 216 27 124z"/>
  </svg>
}
