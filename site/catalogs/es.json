{
  "deps/extra/data_table/data_table.Say.table_ascending: {column}, ascending": "{column}, ascendente",
  "deps/extra/data_table/data_table.Say.table_blank: (blank)": "(en blanco)",
  "deps/extra/data_table/data_table.Say.table_clear_filters: Clear filters": "Quitar los filtros",
  "deps/extra/data_table/data_table.Say.table_clear_selection: Clear selection": "Quitar la selección",
  "deps/extra/data_table/data_table.Say.table_columns: Columns": "Columnas",
  "deps/extra/data_table/data_table.Say.table_descending: {column}, descending": "{column}, descendente",
  "deps/extra/data_table/data_table.Say.table_filter: Filter by {column}": "Filtrar por {column}",
  "deps/extra/data_table/data_table.Say.table_filter_in_use: Filter by {column} ({count, number})": "Filtrar por {column} ({count, number})",
  "deps/extra/data_table/data_table.Say.table_loading: Loading…": "Cargando…",
  "deps/extra/data_table/data_table.Say.table_no: No": "No",
  "deps/extra/data_table/data_table.Say.table_no_matches: No results": "Sin resultados",
  "deps/extra/data_table/data_table.Say.table_no_matches_hint: Try other words, or fewer filters.": "Pruebe con otras palabras o con menos filtros.",
  "deps/extra/data_table/data_table.Say.table_no_rows: Nothing here yet": "Todavía no hay nada",
  "deps/extra/data_table/data_table.Say.table_number: {n, number}": "{n, number}",
  "deps/extra/data_table/data_table.Say.table_page_size: Rows per page": "Filas por página",
  "deps/extra/data_table/data_table.Say.table_reset: Reset": "Restablecer",
  "deps/extra/data_table/data_table.Say.table_resize: Resize {column}": "Cambiar el ancho de {column}",
  "deps/extra/data_table/data_table.Say.table_search: Search": "Buscar",
  "deps/extra/data_table/data_table.Say.table_select_all: Select all {total, number}": "Seleccionar las {total, number}",
  "deps/extra/data_table/data_table.Say.table_select_page: Select all rows shown": "Seleccionar todas las filas visibles",
  "deps/extra/data_table/data_table.Say.table_select_row: Select {row}": "Seleccionar {row}",
  "deps/extra/data_table/data_table.Say.table_selected: {count, number} of {total, number} selected": "{count, number} de {total, number} seleccionadas",
  "deps/extra/data_table/data_table.Say.table_showing: {first, number}–{last, number} of {total, number}": "{first, number}–{last, number} de {total, number}",
  "deps/extra/data_table/data_table.Say.table_sort: Sort by": "Ordenar por",
  "deps/extra/data_table/data_table.Say.table_sort_rank: {column}, sort {rank, number}": "{column}, orden {rank, number}",
  "deps/extra/data_table/data_table.Say.table_unsorted: Default order": "Orden habitual",
  "deps/extra/data_table/data_table.Say.table_yes: Yes": "Sí",
  "deps/extra/sortable/sortable.Say.sortable_canceled: Canceled. {row} is back at {at} of {count} in {list}.": "Cancelado. {row} volvió al lugar {at} de {count} en {list}.",
  "deps/extra/sortable/sortable.Say.sortable_dropped: Dropped {row}, {at} of {count} in {list}.": "Soltó {row}, {at} de {count} en {list}.",
  "deps/extra/sortable/sortable.Say.sortable_gone: {row} is no longer in {list}.": "{row} ya no está en {list}.",
  "deps/extra/sortable/sortable.Say.sortable_handle: Move {row}": "Mover {row}",
  "deps/extra/sortable/sortable.Say.sortable_lifted: Picked up {row}, {at} of {count} in {list}. The arrow keys move it, Space drops it, and Escape cancels.": "Tomó {row}, {at} de {count} en {list}. Las flechas mueven, Espacio suelta y Escape cancela.",
  "deps/extra/sortable/sortable.Say.sortable_moved: {row} is {at} of {count} in {list}.": "{row} está en el lugar {at} de {count} en {list}.",
  "document: Where Quechua Is Spoken": "Dónde se habla quechua",
  "site/src/account_screen.Say.change_password: Change password": "Cambiar la contraseña",
  "site/src/account_screen.Say.name: Your name": "Su nombre",
  "site/src/account_screen.Say.new_password: New password": "Contraseña nueva",
  "site/src/account_screen.Say.old_password: Current password": "Contraseña actual",
  "site/src/account_screen.Say.password_changed: Your password has been changed.": "Se cambió su contraseña.",
  "site/src/account_screen.Say.rename: Change name": "Cambiar el nombre",
  "site/src/account_screen.Say.renamed: Your name has been changed.": "Se cambió su nombre.",
  "site/src/account_screen.Say.title: Your account": "Su cuenta",
  "site/src/app.Say.go_home: Go to the slopes": "Ir a las curvas",
  "site/src/change_figures.Say.by_community: {setting}, community by community": "{setting}, comunidad por comunidad",
  "site/src/changes_screen.Say.earlier: Earlier round": "Ronda anterior",
  "site/src/changes_screen.Say.later: Later round": "Ronda posterior",
  "site/src/changes_screen.Say.left_out: Left out for entering in only one of the two rounds: {communities}.": "Comunidades excluidas por entrar en solo una de las dos rondas: {communities}.",
  "site/src/changes_screen.Say.method: A change is the later round's rounded share minus the earlier's, in percentage points.": "El cambio es el porcentaje redondeado de la ronda posterior menos el de la anterior, en puntos porcentuales.",
  "site/src/changes_screen.Say.no_settings: No setting is in use, so there's nothing to compare.": "No hay ninguna situación en uso, así que no hay nada que comparar.",
  "site/src/changes_screen.Say.none_in_both: No comparison: no community entered this slope in both rounds.": "Sin comparación: ninguna comunidad entró en esta curva en ambas rondas.",
  "site/src/changes_screen.Say.none_of_yours: No comparison: no community where you teach entered this slope in both rounds.": "Sin comparación: ninguna comunidad en la que enseña entró en esta curva en ambas rondas.",
  "site/src/changes_screen.Say.one_round: There's nothing to compare until there's a second round.": "No hay nada que comparar hasta que haya una segunda ronda.",
  "site/src/changes_screen.Say.only_yours: You see only the communities that you teach in, each by itself.": "Solo ve las comunidades en las que enseña, cada una por separado.",
  "site/src/changes_screen.Say.purpose: Each setting is compared over just the communities that entered its slope in both rounds.": "Cada situación se compara solo con las comunidades que entraron en su curva en ambas rondas.",
  "site/src/changes_screen.Say.title: What changed": "Qué cambió",
  "site/src/communities_screen.Say.add: Add a community": "Agregar una comunidad",
  "site/src/communities_screen.Say.district: District": "Distrito",
  "site/src/communities_screen.Say.no_teacher: No teacher yet": "Aún sin docente",
  "site/src/communities_screen.Say.none_of_yours: You don't have a community yet. Ask the coordinator to add you to yours.": "Todavía no tiene comunidad. Pida a la coordinación que le asigne la suya.",
  "site/src/communities_screen.Say.none_yet: There are no communities yet. Add the first, and then give it a teacher.": "Todavía no hay comunidades. Agregue la primera y asígnele un docente.",
  "site/src/communities_screen.Say.people_asked: People asked": "Consultados",
  "site/src/communities_screen.Say.purpose: A community's figures are shown only to its teachers and the coordinators.": "Las cifras de una comunidad solo se muestran a sus docentes y a la coordinación.",
  "site/src/communities_screen.Say.slopes_entered: Slopes entered": "Curvas en que entra",
  "site/src/community_form.Say.district: District (optional)": "Distrito (opcional)",
  "site/src/community_form.Say.name: Name": "Nombre",
  "site/src/community_form.Say.new_community: New community": "Nueva comunidad",
  "site/src/community_form.Say.rename: Rename this community": "Cambiar el nombre de la comunidad",
  "site/src/community_screen.Say.compare: Compare with the pooled slopes": "Comparar con las curvas conjuntas",
  "site/src/community_screen.Say.confirm_delete: Delete {name}?": "¿Eliminar {name}?",
  "site/src/community_screen.Say.delete: Delete": "Eliminar",
  "site/src/community_screen.Say.more: More": "Más",
  "site/src/community_screen.Say.own_slopes: Quechua in {name}": "El quechua en {name}",
  "site/src/community_screen.Say.rename: Rename": "Cambiar el nombre",
  "site/src/community_screen.Say.who_sees: Only its teachers and the coordinators see this page.": "Solo sus docentes y la coordinación ven esta página.",
  "site/src/community_teachers.Say.add: Add a teacher": "Agregar docente",
  "site/src/community_teachers.Say.nobody_found: Nobody by that name. Invite them under People.": "No hay nadie con ese nombre. Puede invitarle desde Personas.",
  "site/src/community_teachers.Say.none_yet: Nobody teaches here yet.": "Todavía nadie enseña aquí.",
  "site/src/community_teachers.Say.remove: Remove {name}": "Quitar a {name}",
  "site/src/district_choice.Say.all_districts: All districts": "Todos los distritos",
  "site/src/district_choice.Say.district: District": "Distrito",
  "site/src/district_choice.Say.no_district: No district": "Sin distrito",
  "site/src/district_choice.Say.waiting: Waiting for the figures…": "Esperando las cifras…",
  "site/src/field_sheet_screen.Say.asked: People asked": "Consultados",
  "site/src/field_sheet_screen.Say.day: Date": "Fecha",
  "site/src/field_sheet_screen.Say.group: Which families": "Qué familias",
  "site/src/field_sheet_screen.Say.how: First ask whether the family is willing to take part. Make one stroke for each person, and write down no names. Cross out a box if you didn't ask that question.": "Pregunte primero si la familia desea participar. Haga una raya por persona y no anote nombres. Tache la casilla si no hizo esa pregunta.",
  "site/src/field_sheet_screen.Say.print: Print": "Imprimir",
  "site/src/field_sheet_screen.Say.purpose: Take this on your visits, and report the totals when you're back.": "Llévela en sus visitas y registre los totales al volver.",
  "site/src/field_sheet_screen.Say.speakers: Of those, who uses Quechua in each setting?": "De ellos, ¿quiénes usan el quechua en cada situación?",
  "site/src/findings.Say.based_on: Among the settings that have a slope: {count} of {total}.": "Entre las situaciones que tienen curva: {count} de {total}.",
  "site/src/findings.Say.children_use: {share} of children use Quechua there.": "El {share} de los niños usa allí el quechua.",
  "site/src/findings.Say.children_went: {setting}: from {earlier} of children to {later}.": "{setting}: del {earlier} de los niños al {later}.",
  "site/src/findings.Say.largest_drop: Largest drop": "Mayor caída",
  "site/src/findings.Say.largest_gain: Largest gain among children": "Mayor avance entre los niños",
  "site/src/findings.Say.largest_loss: Largest loss among children": "Mayor retroceso entre los niños",
  "site/src/findings.Say.never_falls: Each generation uses Quechua at least as much as the one before.": "Cada generación usa el quechua al menos tanto como la anterior.",
  "site/src/findings.Say.no_child: No child who was asked uses Quechua in these settings.": "Ningún niño consultado usa el quechua en estas situaciones.",
  "site/src/findings.Say.no_gain: No gain": "Sin avance",
  "site/src/findings.Say.no_loss: No loss": "Sin retroceso",
  "site/src/findings.Say.nowhere: Nowhere": "En ninguna",
  "site/src/findings.Say.nowhere_yet: Nowhere yet": "En ninguna todavía",
  "site/src/findings.Say.points: {count, plural, one {# point} other {# points}}": "{count, plural, one {# punto} other {# puntos}}",
  "site/src/findings.Say.so_far: Among the settings that have a slope so far: {count} of {total}.": "Entre las situaciones que ya tienen curva: {count} de {total}.",
  "site/src/findings.Say.strongest: Holds strongest": "Donde más se mantiene",
  "site/src/findings.Say.to_children: {setting}: from {older} of parents to {younger} of children.": "{setting}: del {older} de los padres al {younger} de los niños.",
  "site/src/findings.Say.to_parents: {setting}: from {older} of grandparents to {younger} of parents.": "{setting}: del {older} de los abuelos al {younger} de los padres.",
  "site/src/first_steps.Say.add_communities: Add the communities": "Agregue las comunidades",
  "site/src/first_steps.Say.add_communities_why: Each one's figures are shown only to its teachers and the coordinators.": "Las cifras de cada una solo se muestran a sus docentes y a la coordinación.",
  "site/src/first_steps.Say.done: Done": "Listo",
  "site/src/first_steps.Say.invite_teachers: Invite the teachers": "Invite a los docentes",
  "site/src/first_steps.Say.invite_teachers_why: They ask willing families, and report what they counted.": "Preguntan a las familias que lo deseen y registran lo que contaron.",
  "site/src/first_steps.Say.list_settings: List the settings": "Defina las situaciones",
  "site/src/first_steps.Say.list_settings_why: Choose what teachers will ask about, such as meals, farm work or the market.": "Elija por qué preguntarán los docentes: las comidas, la chacra, el mercado…",
  "site/src/first_steps.Say.title: Three steps to your first slopes": "Tres pasos hasta sus primeras curvas",
  "site/src/invitation_form.Say.community: Their community": "Comunidad",
  "site/src/invitation_form.Say.email: Their email": "Correo",
  "site/src/invitation_form.Say.how: They'll be emailed a link to choose a password, which lasts a week.": "Recibirá por correo un enlace para elegir su contraseña, válido por una semana.",
  "site/src/invitation_form.Say.invite: Invite": "Invitar",
  "site/src/invitation_form.Say.name: Their name": "Nombre",
  "site/src/invitation_form.Say.no_community: None yet": "Ninguna todavía",
  "site/src/invitation_form.Say.role: Their role": "Función",
  "site/src/invitation_form.Say.sent: The invitation is on its way.": "La invitación está en camino.",
  "site/src/invitation_form.Say.title: Invite someone": "Invitar a alguien",
  "site/src/layout.Say.changes: Changes": "Cambios",
  "site/src/layout.Say.my_community: My community": "Mi comunidad",
  "site/src/layout.Say.people: People": "Personas",
  "site/src/layout.Say.settings: Settings": "Situaciones",
  "site/src/layout.Say.sign_out: Sign out": "Cerrar sesión",
  "site/src/layout.Say.your_account: Your account": "Su cuenta",
  "site/src/one_setting_screen.Say.by_community: Community by community": "Comunidad por comunidad",
  "site/src/one_setting_screen.Say.each_community: Each community": "Cada comunidad",
  "site/src/one_setting_screen.Say.largest_drop: Drop, in points": "Caída, en puntos",
  "site/src/one_setting_screen.Say.only_yours: You see only the communities that you teach in.": "Solo ve las comunidades en las que enseña.",
  "site/src/one_setting_screen.Say.pick_one: Press a community's name to pick out its line.": "Pulse el nombre de una comunidad para resaltar su línea.",
  "site/src/one_setting_screen.Say.standing: Standing": "Estado",
  "site/src/people_screen.Say.actions: Actions": "Acciones",
  "site/src/people_screen.Say.also_withdrew: They had just invited {invitees} too. That has also been withdrawn.": "También acababa de invitar a {invitees}. Eso también se retiró.",
  "site/src/people_screen.Say.change: Change {email}": "Cambiar {email}",
  "site/src/people_screen.Say.confirm_coordinator: Make {name} a coordinator?": "¿Pasar a {name} a la coordinación?",
  "site/src/people_screen.Say.confirm_disable: Disable {name}'s account?": "¿Desactivar la cuenta de {name}?",
  "site/src/people_screen.Say.confirm_teacher: Make {name} a teacher?": "¿Pasar a {name} a docente?",
  "site/src/people_screen.Say.disable: Disable the account": "Desactivar la cuenta",
  "site/src/people_screen.Say.disabled: Disabled": "Desactivada",
  "site/src/people_screen.Say.enable: Enable the account": "Activar la cuenta",
  "site/src/people_screen.Say.invite: Invite someone": "Invitar a alguien",
  "site/src/people_screen.Say.invited: Invited": "Con invitación",
  "site/src/people_screen.Say.make_coordinator: Make a coordinator": "Pasar a la coordinación",
  "site/src/people_screen.Say.make_teacher: Make a teacher": "Pasar a docente",
  "site/src/people_screen.Say.name: Name": "Nombre",
  "site/src/people_screen.Say.purpose: Only people whom a coordinator has invited can sign in.": "Solo pueden ingresar las personas invitadas por la coordinación.",
  "site/src/people_screen.Say.title: People": "Personas",
  "site/src/people_screen.Say.will_withdraw: This withdraws the invitations that they sent to {invitees}. Invite again anyone who should still join.": "Se retirarán las invitaciones que envió a {invitees}. Vuelva a invitar a quienes sí deban ingresar.",
  "site/src/people_screen.Say.withdraw: Withdraw the invitation": "Retirar la invitación",
  "site/src/reset_screens.Say.back: Back": "Volver",
  "site/src/reset_screens.Say.choose: Choose a password": "Elija una contraseña",
  "site/src/reset_screens.Say.forgot: Forgot your password?": "¿Olvidó su contraseña?",
  "site/src/reset_screens.Say.link_sent: If that address has an account, a link is on its way. We send at most one every ten minutes. If your invitation has expired, ask to be invited again.": "Si ese correo tiene cuenta, el enlace está en camino. Enviamos como máximo uno cada diez minutos. Si su invitación venció, pida una nueva.",
  "site/src/reset_screens.Say.new_link: Get a new link": "Pedir un enlace nuevo",
  "site/src/reset_screens.Say.password_set: Your password has been set.": "Se guardó su contraseña.",
  "site/src/reset_screens.Say.send_link: Send a link": "Enviar un enlace",
  "site/src/reset_screens.Say.set_password: Set password": "Guardar la contraseña",
  "site/src/reset_screens.Say.sign_in_with_it: Sign in with it": "Ingresar con ella",
  "site/src/round_button.Say.effects: This can't be undone. Nobody will be able to add, correct or remove a tally in this round, and teachers will get its pooled slopes.": "Esto no se puede deshacer. Nadie podrá registrar, corregir ni quitar un conteo en esta ronda, y los docentes recibirán sus curvas conjuntas.",
  "site/src/round_button.Say.finish: Finish round {round}": "Finalizar la ronda {round}",
  "site/src/round_button.Say.missing: Missing from one or more slopes: {communities}.": "Comunidades que faltan en una o más curvas: {communities}.",
  "site/src/round_button.Say.question: Finish round {round}?": "¿Finalizar la ronda {round}?",
  "site/src/round_button.Say.start: Start round {round}": "Iniciar la ronda {round}",
  "site/src/round_button.Say.start_effects: This can't be undone. The new round starts with no tallies, and with the same settings, communities and people. Earlier rounds stay as they are.": "Esto no se puede deshacer. La nueva ronda empieza sin conteos, y con las mismas situaciones, comunidades y personas. Las rondas anteriores quedan como están.",
  "site/src/round_button.Say.start_question: Start round {round}?": "¿Iniciar la ronda {round}?",
  "site/src/round_choice.Say.finished: Round {round} finished on {day}. Its tallies can no longer be changed.": "La ronda {round} finalizó el {day}. Sus conteos ya no se pueden cambiar.",
  "site/src/round_choice.Say.unfinished: Round {round} is unfinished.": "La ronda {round} no ha finalizado.",
  "site/src/setting_form.Say.edit_setting: Edit this setting": "Editar esta situación",
  "site/src/setting_form.Say.keep_meaning: Answers stay with a setting when it's renamed. To ask about something else, add a new one.": "Las respuestas siguen con la situación aunque cambie de nombre. Para preguntar por otra cosa, agregue una nueva.",
  "site/src/setting_form.Say.name: Name": "Nombre",
  "site/src/setting_form.Say.new_setting: New setting": "Nueva situación",
  "site/src/setting_form.Say.picture: Picture": "Dibujo",
  "site/src/setting_form.Say.quechua_name: Name in Quechua (optional)": "Nombre en quechua (opcional)",
  "site/src/setting_form.Say.symbol: {name, select, meal {Pot} field {Wheat} market {Basket} phone {Phone} school {School} music {Music} play {Ball} home {House} meeting {People} health {Stethoscope} herd {Paw} other {Speech}}": "{name, select, meal {Olla} field {Trigo} market {Canasta} phone {Teléfono} school {Escuela} music {Música} play {Pelota} home {Casa} meeting {Personas} health {Estetoscopio} herd {Huella} other {Conversación}}",
  "site/src/settings_screen.Say.add: Add a setting": "Agregar una situación",
  "site/src/settings_screen.Say.add_named: Add {name}": "Agregar {name}",
  "site/src/settings_screen.Say.edit_button: Edit": "Editar",
  "site/src/settings_screen.Say.edit_named: Edit {name}": "Editar {name}",
  "site/src/settings_screen.Say.farm_work: Farm work": "Trabajo en la chacra",
  "site/src/settings_screen.Say.festivals: Festivals": "Fiestas",
  "site/src/settings_screen.Say.market: The market": "El mercado",
  "site/src/settings_screen.Say.meals: Meals": "Comidas",
  "site/src/settings_screen.Say.meetings: Community meetings": "Asambleas comunales",
  "site/src/settings_screen.Say.none_yet: There are no settings yet. Pick some of the suggestions, or add your own.": "Todavía no hay situaciones. Elija entre las sugerencias o agregue las suyas.",
  "site/src/settings_screen.Say.phone_calls: Phone calls": "Llamadas telefónicas",
  "site/src/settings_screen.Say.play: Games and play": "Juegos",
  "site/src/settings_screen.Say.purpose: Teachers ask about these, in this order. Drag one to move it.": "Los docentes preguntan por ellas en este orden. Arrastre una para moverla.",
  "site/src/settings_screen.Say.restore: Bring back": "Recuperar",
  "site/src/settings_screen.Say.restore_named: Bring back {name}": "Recuperar {name}",
  "site/src/settings_screen.Say.retire: Retire": "Retirar",
  "site/src/settings_screen.Say.retire_named: Retire {name}": "Retirar {name}",
  "site/src/settings_screen.Say.retired: Retired": "Fuera de uso",
  "site/src/settings_screen.Say.retired_meaning: These are left off the forms and the slopes. Their answers are kept.": "No aparecen en los formularios ni en las curvas. Sus respuestas se conservan.",
  "site/src/settings_screen.Say.suggestions: Suggestions": "Sugerencias",
  "site/src/settings_screen.Say.suggestions_hint: Press one to add it. You can then change its spelling to your region's.": "Pulse una para agregarla. Luego puede adaptar su escritura a la de su región.",
  "site/src/settings_screen.Say.title: Everyday settings": "Situaciones cotidianas",
  "site/src/sign_in.Say.by_invitation: No account yet? Ask your association's coordinator to invite you.": "¿Aún no tiene cuenta? Pida una invitación a la coordinación de su asociación.",
  "site/src/sign_in.Say.continue_as_visitor: Continue as a visitor": "Continuar como visitante",
  "site/src/sign_in.Say.purpose: Teachers pool tallies from willing families, to see in which everyday settings Quechua carries from one generation to the next.": "Los docentes reúnen conteos de familias voluntarias para ver en qué situaciones cotidianas el quechua pasa de una generación a la siguiente.",
  "site/src/sign_in.Say.sign_in: Sign in": "Ingresar",
  "site/src/sign_in.Say.sign_in_again: Your session has ended": "Su sesión terminó",
  "site/src/slope_chart.Say.description: {grandparents} of grandparents, {parents} of parents and {children} of children use Quechua": "Usan el quechua el {grandparents} de los abuelos, el {parents} de los padres y el {children} de los niños",
  "site/src/slopes_screen.Say.as_listed: As listed": "Según la lista",
  "site/src/slopes_screen.Say.by_drop: Largest drop first": "Mayor caída primero",
  "site/src/slopes_screen.Say.by_strength: Strongest first": "Más fuerte primero",
  "site/src/slopes_screen.Say.compare: Compare with": "Comparar con",
  "site/src/slopes_screen.Say.method: Shares come from counts that are summed over the communities. A community enters a setting's slope only when it has answers there from all three generations.": "Los porcentajes salen de sumar los conteos de las comunidades. Una comunidad entra en la curva de una situación solo cuando tiene allí respuestas de las tres generaciones.",
  "site/src/slopes_screen.Say.no_community: No community": "Ninguna comunidad",
  "site/src/slopes_screen.Say.no_settings: The coordinator hasn't listed any settings yet.": "La coordinación todavía no ha definido ninguna situación.",
  "site/src/slopes_screen.Say.order: Order": "Orden",
  "site/src/slopes_screen.Say.purpose: The share of grandparents, parents and children who use Quechua in each everyday setting.": "El porcentaje de abuelos, padres y niños que usan el quechua en cada situación cotidiana.",
  "site/src/slopes_screen.Say.title: From one generation to the next": "De una generación a la siguiente",
  "site/src/spreadsheet.Say.asked: Asked": "Consultados",
  "site/src/spreadsheet.Say.changes_file_name: quechua-changes-round-{earlier}-to-{later}.csv": "cambios-quechua-ronda-{earlier}-a-{later}.csv",
  "site/src/spreadsheet.Say.compared_pool: Compared communities, pooled": "Conjunto de comunidades comparadas",
  "site/src/spreadsheet.Say.download: Download the figures": "Descargar las cifras",
  "site/src/spreadsheet.Say.download_changes: Download the comparison": "Descargar la comparación",
  "site/src/spreadsheet.Say.file_name: quechua-figures-round-{round}.csv": "cifras-quechua-ronda-{round}.csv",
  "site/src/spreadsheet.Say.file_name_in: quechua-figures-round-{round}-{district}.csv": "cifras-quechua-ronda-{round}-{district}.csv",
  "site/src/spreadsheet.Say.file_name_outside: quechua-figures-round-{round}-no-district.csv": "cifras-quechua-ronda-{round}-sin-distrito.csv",
  "site/src/spreadsheet.Say.generation: Generation": "Generación",
  "site/src/spreadsheet.Say.left_out: Left out for entering in only one of the two rounds": "Excluida por entrar en solo una de las dos rondas",
  "site/src/spreadsheet.Say.no: no": "no",
  "site/src/spreadsheet.Say.no_comparison: No comparison": "Sin comparación",
  "site/src/spreadsheet.Say.note: Note": "Nota",
  "site/src/spreadsheet.Say.percent: Percent": "Porcentaje",
  "site/src/spreadsheet.Say.round_finished: Round finished": "Ronda finalizada",
  "site/src/spreadsheet.Say.setting: Setting": "Situación",
  "site/src/spreadsheet.Say.speakers: Use Quechua": "Usan el quechua",
  "site/src/spreadsheet.Say.unfinished: Round {round} (unfinished)": "Ronda {round} (sin finalizar)",
  "site/src/spreadsheet.Say.yes: yes": "sí",
  "site/src/tally_fields.Say.asked_label: Asked": "Consultados",
  "site/src/tally_fields.Say.blank_or_zero: Enter 0 if nobody does. Leave a box blank if you didn't ask.": "Ponga 0 si nadie lo usa. Deje la casilla en blanco si no preguntó.",
  "site/src/tally_fields.Say.day: When you asked": "Cuándo preguntó",
  "site/src/tally_fields.Say.field_label: {row}: {generation}": "{row}: {generation}",
  "site/src/tally_fields.Say.group: Which families": "Qué familias",
  "site/src/tally_fields.Say.group_hint: Such as \"Grade 3 families\", so that nobody asks them twice. Leave out people's names.": "Por ejemplo, «Familias de 3.er grado», para que nadie les pregunte dos veces. No ponga nombres de personas.",
  "site/src/tally_fields.Say.how_many_asked: How many did you ask?": "¿A cuántos preguntó?",
  "site/src/tally_fields.Say.how_many_speak: How many of them use Quechua in each setting?": "¿Cuántos de ellos usan el quechua en cada situación?",
  "site/src/tally_fields.Say.out_of: of {asked}": "de {asked}",
  "site/src/tally_fields.Say.willing: Every family in this tally was willing to take part.": "Todas las familias de este conteo aceptaron participar.",
  "site/src/tally_list.Say.day: Asked on": "Fecha",
  "site/src/tally_list.Say.group: Families": "Familias",
  "site/src/tally_list.Say.none_came: No tallies were reported here in this round.": "No se registraron conteos aquí en esta ronda.",
  "site/src/tally_list.Say.none_yet: No tallies have been reported here yet.": "Todavía no se han registrado conteos aquí.",
  "site/src/tally_list.Say.purpose: How many people were asked each time. Open a tally to see their answers.": "A cuántas personas se preguntó cada vez. Abra un conteo para ver sus respuestas.",
  "site/src/tally_screens.Say.already_counted: Already counted here: {groups}.": "Ya se contó aquí a: {groups}.",
  "site/src/tally_screens.Say.confirm_remove: Remove this tally?": "¿Quitar este conteo?",
  "site/src/tally_screens.Say.count_once: Count each person once. You can report one generation now, and the others in another tally.": "Cuente a cada persona una sola vez. Puede registrar una generación ahora y las demás en otro conteo.",
  "site/src/tally_screens.Say.no_settings: There's nothing to ask about yet. The coordinator has to list the settings first.": "Todavía no hay nada que preguntar. La coordinación debe definir primero las situaciones.",
  "site/src/tally_screens.Say.read_only: Only they or a coordinator can change it.": "Solo esa persona o la coordinación puede cambiarlo.",
  "site/src/tally_screens.Say.remove: Remove": "Quitar",
  "site/src/tally_screens.Say.remove_detail: Its answers will leave every slope. This can't be undone.": "Sus respuestas saldrán de todas las curvas. No se puede deshacer.",
  "site/src/tally_screens.Say.reported_by: Reported by {name}.": "Registrado por {name}.",
  "site/src/tally_screens.Say.save: Save the tally": "Guardar el conteo",
  "site/src/tally_screens.Say.saved: The tally has been saved.": "Se guardó el conteo.",
  "site/src/tally_screens.Say.too_late: Round {round} is finished, so it takes no more tallies.": "La ronda {round} ya finalizó, así que no recibe más conteos.",
  "site/src/words.Say.app_name: Where Quechua Is Spoken": "Dónde se habla quechua",
  "site/src/words.Say.cancel: Cancel": "Cancelar",
  "site/src/words.Say.change_in_points: Change, in points": "Cambio, en puntos",
  "site/src/words.Say.children: Children": "Niños",
  "site/src/words.Say.communities: Communities": "Comunidades",
  "site/src/words.Say.community: Community": "Comunidad",
  "site/src/words.Say.community_count: {count, plural, one {# community} other {# communities}}": "{count, plural, one {# comunidad} other {# comunidades}}",
  "site/src/words.Say.coordinator: Coordinator": "Coordinación",
  "site/src/words.Say.coordinator_powers: A coordinator sees every community's figures, and can demote or disable other coordinators.": "La coordinación ve las cifras de todas las comunidades, y puede quitar la función a otros coordinadores o desactivar sus cuentas.",
  "site/src/words.Say.drop_at_both: Down {points, plural, one {# point} other {# points}} at each step": "Cae {points, plural, one {# punto} other {# puntos}} en cada tramo",
  "site/src/words.Say.drop_to_children: Down {points, plural, one {# point} other {# points}}, parents to children": "Cae {points, plural, one {# punto} other {# puntos}} de padres a niños",
  "site/src/words.Say.drop_to_parents: Down {points, plural, one {# point} other {# points}}, grandparents to parents": "Cae {points, plural, one {# punto} other {# puntos}} de abuelos a padres",
  "site/src/words.Say.email: Email": "Correo",
  "site/src/words.Say.few_answers: Few answers": "Pocas respuestas",
  "site/src/words.Say.field_sheet: Field sheet": "Ficha",
  "site/src/words.Say.grandparents: Grandparents": "Abuelos",
  "site/src/words.Say.held_back: A pooled slope needs two communities besides yours, past or present, with answers from all three generations, and none far larger than the rest.": "Una curva conjunta necesita dos comunidades que no son ni han sido suyas, con respuestas de las tres generaciones, y ninguna mucho mayor que las demás.",
  "site/src/words.Say.in_the_pool: In the pooled slope": "En la curva conjunta",
  "site/src/words.Say.needs_all_three: A slope needs answers from all three generations.": "Una curva necesita respuestas de las tres generaciones.",
  "site/src/words.Say.never_answered: No answers": "Sin respuestas",
  "site/src/words.Say.never_asked: Not asked: {generations}": "No se preguntó a: {generations}",
  "site/src/words.Say.no_answers: No answers yet": "Aún sin respuestas",
  "site/src/words.Say.no_drop: No drop": "Sin caída",
  "site/src/words.Say.none_complete: No community has answers from all three generations yet.": "Ninguna comunidad tiene todavía respuestas de las tres generaciones.",
  "site/src/words.Say.none_complete_in: No community in {district} has answers from all three generations yet.": "Ninguna comunidad de {district} tiene todavía respuestas de las tres generaciones.",
  "site/src/words.Say.none_complete_outside: No community without a district has answers from all three generations yet.": "Ninguna comunidad sin distrito tiene todavía respuestas de las tres generaciones.",
  "site/src/words.Say.none_was_complete: No community has answers from all three generations.": "Ninguna comunidad tiene respuestas de las tres generaciones.",
  "site/src/words.Say.none_was_complete_in: No community in {district} has answers from all three generations.": "Ninguna comunidad de {district} tiene respuestas de las tres generaciones.",
  "site/src/words.Say.none_was_complete_outside: No community without a district has answers from all three generations.": "Ninguna comunidad sin distrito tiene respuestas de las tres generaciones.",
  "site/src/words.Say.not_asked: not asked": "sin preguntar",
  "site/src/words.Say.not_finished: The pooled slopes come when the round is finished.": "Las curvas conjuntas se mostrarán cuando finalice la ronda.",
  "site/src/words.Say.only_whole_slopes: Only a coordinator gets a district's pooled slopes, since they could give away a community's figures.": "Solo la coordinación ve las curvas conjuntas de un distrito, ya que podrían revelar las cifras de una comunidad.",
  "site/src/words.Say.out_of: {part, number} of {whole, number}": "{part, number} de {whole, number}",
  "site/src/words.Say.parents: Parents": "Padres",
  "site/src/words.Say.password: Password": "Contraseña",
  "site/src/words.Say.pooled: All communities, pooled": "Conjunto de comunidades",
  "site/src/words.Say.pooled_in: {district}, pooled": "Conjunto de {district}",
  "site/src/words.Say.pooled_outside: No district, pooled": "Conjunto de comunidades sin distrito",
  "site/src/words.Say.pooled_over: {count, plural, one {# community} other {# communities}}, pooled": "Conjunto de {count, plural, one {# comunidad} other {# comunidades}}",
  "site/src/words.Say.report: Report a tally": "Registrar un conteo",
  "site/src/words.Say.role: Role": "Función",
  "site/src/words.Say.round: Round": "Ronda",
  "site/src/words.Say.round_name: Round {round}": "Ronda {round}",
  "site/src/words.Say.save: Save": "Guardar",
  "site/src/words.Say.slopes: Slopes": "Curvas",
  "site/src/words.Say.steeper_step: Steeper step": "Tramo que más cae",
  "site/src/words.Say.still_to_ask: Still to ask: {generations}": "Falta preguntar a: {generations}",
  "site/src/words.Say.tallies: Tallies": "Conteos",
  "site/src/words.Say.teacher: Teacher": "Docente",
  "site/src/words.Say.teachers: Teachers": "Docentes",
  "text: (what you haven't saved will be lost)": "(se perderá lo que no haya guardado)",
  "text: A change made by the previous account may or may not have been saved.": "No se sabe si se guardó un cambio hecho con la cuenta anterior.",
  "text: A change wasn't kept, because its item has been closed, replaced or removed.": "Un cambio no se conservó, porque su elemento se cerró, se reemplazó o se quitó.",
  "text: A password has to be 1 to 4,096 bytes.": "La contraseña debe tener de 1 a 4096 bytes.",
  "text: A retired setting has that name. Bring it back instead.": "Una situación fuera de uso tiene ese nombre. Recupérela en su lugar.",
  "text: A round can't be compared with itself.": "No se puede comparar una ronda consigo misma.",
  "text: A row": "Una fila",
  "text: A service that this site needs isn't available. Please try again.": "Un servicio que este sitio necesita no está disponible. Inténtelo de nuevo.",
  "text: Another tab is sending this.": "Otra pestaña lo está enviando.",
  "text: Cancel": "Cancelar",
  "text: Choose one of the options.": "Elija una de las opciones.",
  "text: Continue here": "Continuar aquí",
  "text: Discard": "Descartar",
  "text: Discard all of your changes, including the ones that you've just made?": "¿Descartar todos sus cambios, incluidos los que acaba de hacer?",
  "text: Discard them all": "Descartarlos todos",
  "text: Dismiss": "Cerrar",
  "text: Done": "Listo",
  "text: Enter a date.": "Escriba una fecha.",
  "text: Enter a name of up to 80 characters.": "Escriba un nombre de hasta 80 caracteres.",
  "text: Enter a whole number from 0 to 9,999.": "Escriba un número entero de 0 a 9999.",
  "text: Enter a whole number.": "Escriba un número entero.",
  "text: Enter the answers for at least one setting.": "Escriba las respuestas de al menos una situación.",
  "text: Enter the year in full.": "Escriba el año completo.",
  "text: It was saved": "Se guardó",
  "text: It wasn't saved": "No se guardó",
  "text: It will keep trying.": "Se seguirá intentando.",
  "text: Keep mine": "Conservar lo mío",
  "text: Keep them": "Conservarlos",
  "text: No matches": "Sin coincidencias",
  "text: Notifications": "Avisos",
  "text: OK": "Aceptar",
  "text: Only the teacher who reported a tally, or a coordinator, can change it.": "Solo quien registró un conteo, o la coordinación, puede cambiarlo.",
  "text: Part of it may have been done, so please check.": "Puede que se haya hecho una parte. Compruébelo.",
  "text: Part of this form may not have loaded. Continue anyway?": "Puede que parte de este formulario no haya cargado. ¿Continuar de todos modos?",
  "text: Please sign in.": "Ingrese con su cuenta.",
  "text: Reload": "Recargar",
  "text: Report only families who were willing to take part.": "Registre solo a las familias que aceptaron participar.",
  "text: Round {round} is finished, so no tally can be added, corrected or removed in it.": "La ronda {round} ya finalizó, así que en ella no se puede registrar, corregir ni quitar ningún conteo.",
  "text: Say how many you asked, or clear this column.": "Indique a cuántos preguntó, o vacíe esta columna.",
  "text: Say when you asked them.": "Indique cuándo les preguntó.",
  "text: Say which families these are.": "Indique qué familias son.",
  "text: See it": "Verlo",
  "text: Sign in again first.": "Primero vuelva a ingresar.",
  "text: Signing out. Please keep this page open while your changes are sent.": "Cerrando la sesión. No cierre esta página mientras se envían sus cambios.",
  "text: Some changes haven't been saved. Sign out anyway?": "Hay cambios sin guardar. ¿Cerrar la sesión de todos modos?",
  "text: Some of what you typed was missed while the form was busy. Please check the form before you send it.": "Parte de lo que escribió se perdió mientras el formulario estaba ocupado. Revíselo antes de enviarlo.",
  "text: Something that you sent earlier may not have been saved.": "Puede que algo que envió antes no se haya guardado.",
  "text: Something that you sent earlier wasn't saved.": "Algo que envió antes no se guardó.",
  "text: Something wasn't saved, because you were being signed in or out. Please try again.": "Algo no se guardó, porque su sesión se estaba abriendo o cerrando. Inténtelo de nuevo.",
  "text: Something went wrong.": "Algo salió mal.",
  "text: Suggestions": "Sugerencias",
  "text: That account has been disabled.": "Esa cuenta está desactivada.",
  "text: That account needs a code to sign in, and this page can't take one.": "Esa cuenta necesita un código para ingresar, y esta página no puede recibirlo.",
  "text: That changed just as you pressed it, so nothing was done. Please check it and press again.": "Eso cambió justo al pulsarlo, así que no se hizo nada. Revíselo y pulse de nuevo.",
  "text: That community has been deleted.": "Esa comunidad fue eliminada.",
  "text: That community is already listed. If this is another, give its district.": "Esa comunidad ya está en la lista. Si es otra, indique su distrito.",
  "text: That community isn't one of yours, or it has been deleted.": "Esa comunidad no es una de las suyas, o fue eliminada.",
  "text: That could be two numbers. Write {whole} or {decimal}.": "Podrían ser dos números distintos. Escriba {whole} o {decimal}.",
  "text: That day hasn't come yet.": "Ese día todavía no ha llegado.",
  "text: That didn't get through, and wasn't saved. Please try again.": "No llegó al servidor y no se guardó. Inténtelo de nuevo.",
  "text: That didn't go through, because this has changed since you saw it. Please check it and try again.": "No se hizo, porque esto cambió desde que lo vio. Revíselo e inténtelo de nuevo.",
  "text: That email address already has an account. If it's yours, sign in.": "Ese correo ya tiene cuenta. Si es suyo, ingrese con él.",
  "text: That isn't a valid email address.": "Ese correo no es válido.",
  "text: That isn't a valid name or email address.": "Ese nombre o correo no es válido.",
  "text: That isn't valid.": "Eso no es válido.",
  "text: That isn't your current password.": "Esa no es su contraseña actual.",
  "text: That isn't your password.": "Esa no es su contraseña.",
  "text: That name or email address already has an account.": "Ese nombre o correo ya tiene cuenta.",
  "text: That name or email address already has an account. If it's yours, sign in.": "Ese nombre o correo ya tiene cuenta. Si es suyo, ingrese con él.",
  "text: That password is too common.": "Esa contraseña es demasiado común.",
  "text: That person's invitation was withdrawn.": "La invitación de esa persona fue retirada.",
  "text: That round hasn't started.": "Esa ronda no ha comenzado.",
  "text: That setting isn't in use.": "Esa situación no está en uso.",
  "text: That tally has been removed.": "Ese conteo fue quitado.",
  "text: That was saved, but the server's reply was lost. Please reload the page.": "Se guardó, pero se perdió la respuesta del servidor. Recargue la página.",
  "text: That was saved, but this page couldn't be brought up to date. {reason}": "Se guardó, pero no se pudo actualizar esta página. {reason}",
  "text: That was saved, but this page is out of date. Please reload it.": "Se guardó, pero esta página está desactualizada. Recárguela.",
  "text: That was the same as your earlier try, so it's been saved only once.": "Era igual a su intento anterior, así que se guardó una sola vez.",
  "text: That wasn't saved, because the server can't be reached. Please try again.": "No se guardó, porque no hay conexión con el servidor. Inténtelo de nuevo.",
  "text: That wasn't saved, because this has changed since you opened it. Please check it and try again.": "No se guardó, porque esto cambió desde que lo abrió. Revíselo e inténtelo de nuevo.",
  "text: That's before the previous round finished, on {day}.": "Esa fecha es anterior al final de la ronda previa, el {day}.",
  "text: That's before the year 2000. Check the year.": "Esa fecha es anterior al año 2000. Revise el año.",
  "text: The change that this page was checking on was saved after all.": "El cambio que se estaba comprobando sí se guardó.",
  "text: The form that you sent before this page loaded was saved.": "El formulario que envió antes de cargar esta página se guardó.",
  "text: The form was busy, so it didn't take what you typed: “{text}”": "El formulario estaba ocupado y no recibió lo que escribió: «{text}»",
  "text: The form was busy, so your last press didn't count.": "El formulario estaba ocupado, así que su última pulsación no contó.",
  "text: The next round can't start until this one is finished.": "No se puede iniciar la siguiente ronda hasta finalizar esta.",
  "text: The password is too long. It can be at most {count} bytes.": "La contraseña es demasiado larga. Puede tener hasta {count} bytes.",
  "text: The password is too long. It can have at most {count} characters.": "La contraseña es demasiado larga. Puede tener hasta {count} caracteres.",
  "text: The password is too short. It needs at least {count} characters.": "La contraseña es demasiado corta. Necesita al menos {count} caracteres.",
  "text: The round hasn't been finished, since another community is now missing from a slope. Try again to see which.": "No se finalizó la ronda, porque ahora falta otra comunidad en una curva. Inténtelo de nuevo para ver cuál.",
  "text: The server can't be reached. Please try again.": "No hay conexión con el servidor. Inténtelo de nuevo.",
  "text: The server didn't answer. Please try again.": "El servidor no respondió. Inténtelo de nuevo.",
  "text: The server hasn't confirmed the sign-out, so the previous account may still be signed in.": "El servidor no confirmó el cierre de sesión, así que la cuenta anterior puede seguir abierta.",
  "text: The server isn't answering, so your change may not have been saved. This page will keep checking.": "El servidor no responde, así que puede que su cambio no se haya guardado. Esta página seguirá comprobándolo.",
  "text: The server refused that.": "El servidor lo rechazó.",
  "text: The server refused to sign you out, so you may still be signed in.": "El servidor no aceptó cerrar su sesión, así que puede seguir abierta.",
  "text: There are no tallies yet, so the round can't be finished.": "Todavía no hay conteos, así que no se puede finalizar la ronda.",
  "text: There have been too many attempts. Try again later.": "Hubo demasiados intentos. Inténtelo más tarde.",
  "text: There have been too many tries. Please wait a while, and try again.": "Hubo demasiados intentos. Espere un rato e inténtelo de nuevo.",
  "text: There's already a setting with that name.": "Ya hay una situación con ese nombre.",
  "text: There's no such setting.": "Esa situación no existe.",
  "text: There's nothing at this address.": "No hay nada en esta dirección.",
  "text: These couldn't be put back:": "No se pudo recuperar lo siguiente:",
  "text: These were put in another order while you were editing.": "Se cambió el orden mientras usted editaba.",
  "text: This browser is too old for this page, so parts of it may not work.": "Este navegador es muy antiguo, así que parte de la página puede no funcionar.",
  "text: This changed to “{text}” while you were editing.": "Esto cambió a «{text}» mientras usted editaba.",
  "text: This changed while you were editing.": "Esto cambió mientras usted editaba.",
  "text: This community has as many tallies as it can hold. Tell the coordinator.": "Esta comunidad ya tiene el máximo de conteos. Avise a la coordinación.",
  "text: This community has tallies in a finished round, so it can't be deleted.": "Esta comunidad tiene conteos en una ronda finalizada, así que no se puede eliminar.",
  "text: This community has tallies, so it can't be deleted until they're removed.": "Esta comunidad tiene conteos, así que no se puede eliminar hasta quitarlos.",
  "text: This device can't store all of your changes, so keep this page open.": "Este equipo no puede almacenar todos sus cambios, así que no cierre esta página.",
  "text: This form doesn't match the list of settings. Reload the page.": "Este formulario no coincide con la lista de situaciones. Recargue la página.",
  "text: This form hasn't finished loading. Please try again.": "Este formulario no ha terminado de cargar. Inténtelo de nuevo.",
  "text: This is required.": "Este dato es obligatorio.",
  "text: This isn't valid.": "Esto no es válido.",
  "text: This link has been used or has expired.": "Este enlace ya se usó o venció.",
  "text: This may already have been saved. Please check once you have a connection, and then say which.": "Puede que esto ya esté guardado. Compruébelo cuando tenga conexión e indique qué pasó.",
  "text: This may or may not have been saved. Please check.": "No se sabe si esto se guardó. Compruébelo.",
  "text: This page changed as it loaded, so nothing was done. Please try again.": "Esta página cambió al cargar, así que no se hizo nada. Inténtelo de nuevo.",
  "text: This page changed before you could answer “{text}”": "Esta página cambió antes de que pudiera responder «{text}»",
  "text: This page couldn't be brought up to date. It will keep trying.": "No se pudo actualizar esta página. Se seguirá intentando.",
  "text: This page did not load fully.": "Esta página no cargó por completo.",
  "text: This page has changed, and your text may not have been saved. You had typed: “{text}”": "Esta página cambió, y puede que su texto no se haya guardado. Había escrito: «{text}»",
  "text: This page is finding out whether this was saved.": "Esta página está comprobando si se guardó.",
  "text: This page is out of date. Please reload it.": "Esta página está desactualizada. Recárguela.",
  "text: This site can't send email yet.": "Este sitio todavía no puede enviar correos.",
  "text: This site has no room to save that. Please try again later.": "Este sitio no tiene espacio para guardarlo. Inténtelo más tarde.",
  "text: This wasn't saved. Please send it again.": "No se guardó. Envíelo de nuevo.",
  "text: This wasn't sent, because what you sent before may have been saved.": "No se envió, porque puede que lo que envió antes se haya guardado.",
  "text: This wasn't sent, because you've continued it in another tab.": "No se envió, porque lo continuó en otra pestaña.",
  "text: Those details don't match an account.": "Esos datos no corresponden a ninguna cuenta.",
  "text: Use theirs": "Usar lo suyo",
  "text: Waiting for the server. Please keep this page open.": "Esperando al servidor. No cierre esta página.",
  "text: What you had typed here has been put back.": "Se recuperó lo que había escrito aquí.",
  "text: You asked only {asked}.": "Solo preguntó a {asked}.",
  "text: You don't have enough storage left for that.": "No le queda espacio suficiente para eso.",
  "text: You don't have permission to do that.": "No tiene permiso para hacer eso.",
  "text: You removed a row.": "Quitó una fila.",
  "text: You sign in with your organization's account, so you can't add another way to sign in.": "Usted ingresa con la cuenta de su organización, así que no puede agregar otra forma de ingresar.",
  "text: You typed this earlier, and it hasn't been saved.": "Escribió esto antes y no se ha guardado.",
  "text: You typed this in another tab, and it hasn't been saved.": "Escribió esto en otra pestaña y no se ha guardado.",
  "text: You typed {typed}, which this field would take for {value}.": "Escribió {typed}, que este campo tomaría como {value}.",
  "text: You're signed in now. Please try again.": "Ya ingresó. Inténtelo de nuevo.",
  "text: You're signed out on this device. Waiting for the server.": "Se cerró la sesión en este equipo. Esperando al servidor.",
  "text: Your earlier try may have been saved, so this one wasn't sent. Please check, and try again if you still need to.": "Puede que su intento anterior se haya guardado, así que este no se envió. Compruébelo y repítalo si hace falta.",
  "text: Your earlier try was saved, so this one wasn't sent. Please check.": "Su intento anterior se guardó, así que este no se envió. Compruébelo.",
  "text: Your last change may not have been saved before you left. Please check.": "Puede que su último cambio no se guardara antes de salir. Compruébelo.",
  "text: Your last change wasn't saved before you left.": "Su último cambio no se guardó antes de salir.",
  "text: {reason} An earlier try may have been saved, so please check.": "{reason} Puede que un intento anterior se haya guardado. Compruébelo.",
  "text: {row} changed while you were editing, and you've removed it.": "{row} cambió mientras usted editaba, y usted la quitó.",
  "text: {row} was removed while you were editing, and you've changed it.": "{row} se quitó mientras usted editaba, y usted le hizo cambios."
}
