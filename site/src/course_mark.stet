// A round, colored picture for each kind of dish.
import icons { Icon }
import ../../share/recipe { Course }

pub view CourseMark(course: Course) {
  <span class="course-mark course-{course.name}">
    match course {
      :breakfast => <Icon name={icons.egg_fried}/>
      :soup => <Icon name={icons.soup}/>
      :main => <Icon name={icons.cooking_pot}/>
      :side => <Icon name={icons.salad}/>
      :baking => <Icon name={icons.wheat}/>
      :dessert => <Icon name={icons.cake_slice}/>
      :other => <Icon name={icons.utensils}/>
    }
  </span>
}
