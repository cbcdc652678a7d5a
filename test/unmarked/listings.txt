1 Ar_e 5.485799090441e-4 +- 9.7e-15 [1]
1 Ar_n 1.00866491606 +- 4e-10 [1]
1 Ar_p 1.0072764665789 +- 8.3e-12 [1]
1 E_h 4.3597447222059778704e-18 +- 4.76747e-30 [kg m^2 s^-2]
1 F 96485.3321233100184 +- 0 [s A mol^-1]
1 G 6.6743e-11 +- 1.5e-15 [kg^-1 m^3 s^-2]
1 N_A 6.02214076e23 +- 0 [mol^-1]
1 R 8.31446261815324 +- 0 [kg m^2 s^-2 K^-1 mol^-1]
1 R_inf 10973731.568157 +- 1.2e-5 [m^-1]
1 a_0 5.2917721054102552593e-11 +- 7.97701e-21 [m]
1 alpha 0.0072973525643 +- 1.1e-12 [1]
1 c 299792458 +- 0 [m s^-1]
1 e 1.602176634e-19 +- 0 [s A]
1 epsilon_0 8.854187818840059761e-12 +- 1.33468e-21 [kg^-1 m^-3 s^4 A^2]
1 g_n 9.80665 +- 0 [m s^-2]
1 h 6.62607015e-34 +- 0 [kg m^2 s^-1]
1 hbar 1.0545718176461563913e-34 +- 0 [kg m^2 s^-1]
1 k_B 1.380649e-23 +- 0 [kg m^2 s^-2 K^-1]
1 l_P 1.6162550244237052865e-35 +- 1.81621e-40 [m]
1 m_P 2.1764343427178982139e-8 +- 2.44569e-13 [kg]
1 m_e 9.109383713998373474e-31 +- 2.74631e-40 [kg]
1 m_n 1.6749275005803862568e-27 +- 8.34891e-37 [kg]
1 m_p 1.6726219259717789492e-27 +- 5.05319e-37 [kg]
1 m_u 1.6605390689337249762e-27 +- 5.01482e-37 [kg]
1 mu_0 1.2566370612628147541e-6 +- 1.89425e-16 [kg m s^-2 A^-2]
1 mu_B 9.2740100656379175244e-24 +- 2.79594e-33 [m^2 A]
1 r_e 2.8179403204163088818e-15 +- 1.27433e-24 [m]
1 sigma 5.670374419184429454e-8 +- 0 [kg s^-3 K^-4]
1 t_P 5.3912464483136039616e-44 +- 6.05822e-49 [s]
2 Ar_e 5.485799090441e-4 +- 9.7e-15 [1]
2 Ar_n 1.00866491606 +- 4e-10 [1]
2 Ar_p 1.0072764665789 +- 8.3e-12 [1]
2 E_h 4.3597447222059778704e-18 +- 4.76747e-30 [kg m^2 s^-2]
2 F 96485.3321233100184 +- 0 [s A mol^-1]
2 G 6.6743e-11 +- 1.5e-15 [kg^-1 m^3 s^-2]
2 N_A 6.02214076e23 +- 0 [mol^-1]
2 R 8.31446261815324 +- 0 [kg m^2 s^-2 K^-1 mol^-1]
2 R_inf 10973731.568157 +- 1.2e-5 [m^-1]
2 a_0 5.2917721054102552593e-11 +- 7.97701e-21 [m]
2 alpha 0.0072973525643 +- 1.1e-12 [1]
2 c 299792458 +- 0 [m s^-1]
2 e 1.602176634e-19 +- 0 [s A]
2 epsilon_0 8.854187818840059761e-12 +- 1.33468e-21 [kg^-1 m^-3 s^4 A^2]
2 g_n 9.80665 +- 0 [m s^-2]
2 gap -2.0873530055533913461e-60 +- 0 [1]
2 h 6.62607015e-34 +- 0 [kg m^2 s^-1]
2 hbar 1.0545718176461563913e-34 +- 0 [kg m^2 s^-1]
2 k_B 1.380649e-23 +- 0 [kg m^2 s^-2 K^-1]
2 l_P 1.6162550244237052865e-35 +- 1.81621e-40 [m]
2 m_P 2.1764343427178982139e-8 +- 2.44569e-13 [kg]
2 m_e 9.109383713998373474e-31 +- 2.74631e-40 [kg]
2 m_n 1.6749275005803862568e-27 +- 8.34891e-37 [kg]
2 m_p 1.6726219259717789492e-27 +- 5.05319e-37 [kg]
2 m_u 1.6605390689337249762e-27 +- 5.01482e-37 [kg]
2 mu_0 1.2566370612628147541e-6 +- 1.89425e-16 [kg m s^-2 A^-2]
2 mu_B 9.2740100656379175244e-24 +- 2.79594e-33 [m^2 A]
2 r_e 2.8179403204163088818e-15 +- 1.27433e-24 [m]
2 sigma 5.670374419184429454e-8 +- 0 [kg s^-3 K^-4]
2 t_P 5.3912464483136039616e-44 +- 6.05822e-49 [s]
3 Ar_e 5.485799090441e-4 +- 9.7e-15 [1]
3 Ar_n 1.00866491606 +- 4e-10 [1]
3 Ar_p 1.0072764665789 +- 8.3e-12 [1]
3 E_h 4.3597447222059778704e-18 +- 4.76747e-30 [kg m^2 s^-2]
3 F 96485.3321233100184 +- 0 [s A mol^-1]
3 G 6.6743e-11 +- 1.5e-15 [kg^-1 m^3 s^-2]
3 N_A 6.02214076e23 +- 0 [mol^-1]
3 R 8.31446261815324 +- 0 [kg m^2 s^-2 K^-1 mol^-1]
3 R_inf 10973731.568157 +- 1.2e-5 [m^-1]
3 a_0 5.2917721054102552593e-11 +- 7.97701e-21 [m]
3 alpha 0.0072973525643 +- 1.1e-12 [1]
3 blames_G 1.8946663802304697424e-255 +- 9.83684e-319 [kg^6 m^6]
3 c 299792458 +- 0 [m s^-1]
3 circle 9.4247779607693797154 +- 3.14159 [1]
3 e 1.602176634e-19 +- 0 [s A]
3 epsilon_0 8.854187818840059761e-12 +- 1.33468e-21 [kg^-1 m^-3 s^4 A^2]
3 g_n 9.80665 +- 0 [m s^-2]
3 gap -2.0873530055533913461e-60 +- 0 [1]
3 h 6.62607015e-34 +- 0 [kg m^2 s^-1]
3 hbar 1.0545718176461563913e-34 +- 0 [kg m^2 s^-1]
3 huge -4.7907565099889928806e59 +- 0 [1]
3 k_B 1.380649e-23 +- 0 [kg m^2 s^-2 K^-1]
3 l_P 1.6162550244237052865e-35 +- 1.81621e-40 [m]
3 long_effect 1 +- 924269 [1]
3 long_literal 2.3333333333333333333 +- 0.777778 [1]
3 long_product 924269.18152337418622 +- 0 [1]
3 long_sum 1 +- 0 [1]
3 long_uncertainty 1 +- 0.777778 [1]
3 long_unit 8.4603751247184512753e-86 +- 8.46038e-86 [1]
3 long_value 0.77777777777777777778 +- 1 [1]
3 m_P 2.1764343427178982139e-8 +- 2.44569e-13 [kg]
3 m_e 9.109383713998373474e-31 +- 2.74631e-40 [kg]
3 m_n 1.6749275005803862568e-27 +- 8.34891e-37 [kg]
3 m_p 1.6726219259717789492e-27 +- 5.05319e-37 [kg]
3 m_u 1.6605390689337249762e-27 +- 5.01482e-37 [kg]
3 mu_0 1.2566370612628147541e-6 +- 1.89425e-16 [kg m s^-2 A^-2]
3 mu_B 9.2740100656379175244e-24 +- 2.79594e-33 [m^2 A]
3 r_e 2.8179403204163088818e-15 +- 1.27433e-24 [m]
3 root 1.7320508075688772935 +- 0.288675 [1]
3 sigma 5.670374419184429454e-8 +- 0 [kg s^-3 K^-4]
3 sixty_digits 0.77777777777777777778 +- 0 [1]
3 t_P 5.3912464483136039616e-44 +- 6.05822e-49 [s]
3 through_root 3.4641016151377545871 +- 0.57735 [1]
3 whole_root 6 +- 2 [1]
3 y 3 +- 1 [1]
