// The pictures of the meals. Their colors are the digits' colors.
import ../rules/meal { Meal }

pub view Food(meal: Meal, ...svg) {
  <svg class={class_for(meal)} viewBox="0 0 48 48" aria-hidden="true" ...>
    match meal {
      :cake => {
        <path class="digit-2" d="M7 25h34v14q0 4-4 4H11q-4 0-4-4z"/>
        <path
          class="digit-8"
          d="M6 26q0-6 6-6h24q6 0 6 6q0 7-6 4q-4 6-8 0q-4 6-8 0q-4 6-8 0q-6 3-6-4z"
        />
        <path class="digit-7" d="M22 13h4v9h-4z"/>
        <path class="digit-5" d="M24 2q7 9 0 10q-7-1 0-10z"/>
      }
      :berry => {
        <circle class="digit-7" cx="24" cy="28" r="16"/>
        <path class="digit-4" d="M24 13q0-11 14-9q-1 11-14 9z"/>
        <path class="line" d="M13 29h9m-4.5-4.5v9M28 25l4-3v13"/>
      }
      :melon => {
        <path class="digit-4" d="M2 15h44a22 22 0 0 1-44 0z"/>
        <path class="digit-1" d="M8 15h32a16 16 0 0 1-32 0z"/>
        <path class="line" d="M16 21l-1 2M32 21l1 2M24 7v2m0 10v2m0 4v2m0 15v2"/>
      }
      :cherry => {
        <path class="line" d="M13 27Q16 13 27 5q7 10 8 22"/>
        <path class="digit-4" d="M27 5q10-4 17 5q-11 4-17-5z"/>
        <circle class="digit-1" cx="13" cy="34" r="10"/>
        <circle class="digit-1" cx="35" cy="34" r="10"/>
      }
      :roll => {
        <circle class="digit-2" cx="24" cy="24" r="19"/>
        <path
          class="line"
          d="M24 24a3 3 0 0 1 5 2a6.5 6.5 0 0 1-12 1a10 10 0 0 1 17-9a14 14 0 0 1-4 24"
        />
      }
      :cookie => {
        <path class="digit-9" d="M32 4l-4 9l5 7l-5 8l5 7l-2 9a20 20 0 1 1 1-40z"/>
        <path class="line" d="M21 14h.1M15 24h.1M22 33h.1" stroke-width="5"/>
        <path class="line" d="M40 21h.1M42 30h.1" stroke-width="3"/>
      }
      :pepper => {
        <path class="line" d="M34 12q0-6 6-8"/>
        <path class="digit-5" d="M24 15q9-7 17 2q2 27-36 26q19-9 19-28z"/>
        <path class="digit-4" d="M23 16q10-11 19 1q-5 3-9 0q-5 3-10-1z"/>
      }
      :peas => {
        <path class="digit-4" d="M3 43Q2 10 45 4Q44 42 3 43z"/>
        for pea in 0..4 {
          <circle class="digit-3" cx={13 + 7 * pea} cy={34 - 6 * pea} r="4.6"/>
        }
      }
    }
  </svg>
}

// Tests tell the pictures apart by these. The build warns of an unstyled class that isn't written
// out.
table class_for(meal: Meal) -> Literal {
  :cake   => "food-cake"
  :berry  => "food-berry"
  :melon  => "food-melon"
  :cherry => "food-cherry"
  :roll   => "food-roll"
  :cookie => "food-cookie"
  :pepper => "food-pepper"
  :peas   => "food-peas"
}
